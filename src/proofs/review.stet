// The map of the lemmas that carry what's proved of each step over to promises.stet.
//
//   Promise                                   Its lemmas in review/
//   follows_findings, has_one_statement       tickets.stet
//   times_its_incidents                       clocks.stet
//   names_what_changed, explains_its_months   changes.stet
//   leaves_no_month_out                       months.stet
//   counts_outage_once                        outages.stet
//   has_fair_balance                          money.stet
//
// The other promises need no lemmas. `follows_contract` comes from the claims of `measure` and
// `assess`, `reports_rights` from that of `rights`, and `pays_what_is_due` and `counts_issued` from
// those of `settle_months`.
//
// This file has what several promises share. The code works on an `Incident`'s timelines, and the
// promises speak of the case's tickets, so most of it ties one to the other.
part of review

spec fn are_true_to(incidents: [Incident], case: Case, findings: [Finding]) -> Bool {
  every incident in incidents {
    incident.is_true_to(case.tickets, case.as_of) and incident.is_corrected_by(findings)
  }
}

// Gathers the lemmas on tickets, clocks, months and outages, for one side of the review.
proof fn service_follows_case(
  case: Case,
  contract: Contract,
  findings: [Finding],
  timeframe: Timeframe,
  incidents: [Incident],
  served: Service,
) {
  require are_true_to(incidents, case, findings), are_under(contract.id, incidents, case, findings)
  require timeframe.is_under(contract),
    timeframe.now == minute_of(case.as_of),
    takes_in(timeframe, incidents)
  require served.has_timings_of(incidents, contract, timeframe)
  claim lists_its_tickets(case, contract, findings, served.incidents)
  claim times_each_incident(case, contract, findings, timeframe.months, served.incidents)
  claim every timed in served.incidents {
    has_minute(timeframe.months, timeframe.time_zone, minute_of(timed.started_at))
  }

  claim every window: Span {
    minutes_down(case, contract, findings, served.incidents, window)
      == minutes_down_in(outages_among(contract, incidents), window)
  }

  // There's one lemma for each claim, in the same order.
  timings_keep_tickets(case, contract, findings, timeframe, incidents, served.incidents)
  incidents_follow_tickets(case, contract, findings, timeframe, incidents, served)
  incidents_have_months(case, contract, findings, timeframe, incidents, served.incidents)
  outage_follows_tickets(case, contract, findings, timeframe, incidents, served.incidents)
}

// Each ticket that `timed` lists has a timeline in `incident`, and the other way round.
spec fn pair_up(case: Case, incident: Incident, timed: TimedIncident) -> Bool {
  (every ticket in case.tickets {
    if timed.has(ticket) {
      any timeline in incident.timelines { timeline.is_true_to(ticket, case.as_of) }
    }
  })
    and every timeline in incident.timelines {
      any ticket in case.tickets {
        timed.has(ticket) and timeline.is_true_to(ticket, case.as_of)
      }
    }
}

proof fn tickets_pair_up(case: Case, incident: Incident, timed: TimedIncident) {
  require incident.is_true_to(case.tickets, case.as_of)
  require timed.tickets == incident.timelines.map(timeline => timeline.ticket)
  claim pair_up(case, incident, timed)
}

// The incident's recorded minutes, vendor time and running minutes are those of its tickets.
proof fn minutes_follow_tickets(
  case: Case,
  findings: [Finding],
  incident: Incident,
  timed: TimedIncident,
) {
  require pair_up(case, incident, timed)
  require incident.is_corrected_by(findings)
  claim every minute: Int {
    is_recorded_with_vendor(case, timed, minute) == incident.is_recorded_with_vendor(minute)
  }

  claim every minute: Int {
    is_still_down(case, findings, timed, minute) == covers(incident.vendor_periods, minute)
  }

  claim every minute: Int {
    is_running(case, findings, timed, minute) == covers(incident.running.spans, minute)
  }
}

proof fn start_before_review(case: Case, findings: [Finding], incidents: [Incident]) {
  require are_true_to(incidents, case, findings)
  claim every incident in incidents {
    incident.start() <= minute_of(case.as_of)
      and minute_of(moment_of(incident.start())) == incident.start()
  }
}
