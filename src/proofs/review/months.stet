// Lemmas for `leaves_no_month_out`.
part of review

// No incident starts before the first month, and the review is in the last.
spec fn takes_in(timeframe: Timeframe, incidents: [Incident]) -> Bool {
  last = timeframe.months.last() else return false
  start = month_span(timeframe.time_zone, timeframe.months[0]).start
  month_span(timeframe.time_zone, last).has(timeframe.now)
    and every incident in incidents { start <= incident.start() }
}

// The months have no gaps, so each incident starts in one of them.
proof fn incidents_have_months(
  case: Case,
  contract: Contract,
  findings: [Finding],
  timeframe: Timeframe,
  incidents: [Incident],
  timed: [TimedIncident],
) {
  require are_true_to(incidents, case, findings),
    are_timings_of(timed, incidents, contract, timeframe)
  require timeframe.is_under(contract),
    timeframe.now == minute_of(case.as_of),
    takes_in(timeframe, incidents)
  claim every clocked in timed {
    has_minute(timeframe.months, timeframe.time_zone, minute_of(clocked.started_at))
  } by {
    start_before_review(case, findings, incidents)
    calendar.months_leave_no_gap(
      timeframe.time_zone,
      timeframe.months,
      timeframe.months.size - 1,
      minute_of(clocked.started_at),
    )
  }
}
