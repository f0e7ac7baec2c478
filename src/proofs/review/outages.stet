// Lemmas for `counts_outage_once`.
part of review

// The promise and the code agree on each minute, and so on the count for any window.
proof fn outage_follows_tickets(
  case: Case,
  contract: Contract,
  findings: [Finding],
  timeframe: Timeframe,
  incidents: [Incident],
  timed: [TimedIncident],
) {
  require are_true_to(incidents, case, findings)
  require are_timings_of(timed, incidents, contract, timeframe),
    are_all_timed(incidents, timed, contract, timeframe)

  spec outages = outages_among(contract, incidents)
  claim every window: Span {
    minutes_down(case, contract, findings, timed, window) == minutes_down_in(outages, window)
  }

  prove every minute: Int {
    is_down(case, contract, findings, timed, minute)
      == outages.any(outage => covers(outage.running.spans, minute))
  } by {
    minute_is_down(case, contract, findings, timeframe, incidents, timed, minute)
  }
}

proof fn minute_is_down(
  case: Case,
  contract: Contract,
  findings: [Finding],
  timeframe: Timeframe,
  incidents: [Incident],
  timed: [TimedIncident],
  minute: Int,
) {
  require Int.min_value() <= minute <= Int.max_value()
  require are_true_to(incidents, case, findings)
  require are_timings_of(timed, incidents, contract, timeframe),
    are_all_timed(incidents, timed, contract, timeframe)
  claim is_down(case, contract, findings, timed, minute)
    == outages_among(contract, incidents).any(outage => covers(outage.running.spans, minute))

  prove every incident in incidents {
    every clocked in timed {
      if clocked.is_timing_of(incident, contract, timeframe.shifts, timeframe.now) {
        is_running(case, findings, clocked, minute) == covers(incident.running.spans, minute)
          and clocked.severity == incident.classification.severity
          and clocked.cause == incident.classification.cause
      }
    }
  } by {
    if clocked.is_timing_of(incident, contract, timeframe.shifts, timeframe.now) {
      tickets_pair_up(case, incident, clocked)
      minutes_follow_tickets(case, findings, incident, clocked)
    }
  }
}
