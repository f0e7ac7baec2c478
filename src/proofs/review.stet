// Lemmas that carry what's proved of each step over to the promises.
part of review

spec fn are_true_to(incidents: [Incident], case: Case, findings: [Finding]) -> Bool {
  every incident in incidents {
    incident.is_true_to(case.tickets, case.as_of) and incident.is_corrected_by(findings)
  }
}

proof fn service_follows_case(
  case: Case,
  contract: Contract,
  findings: [Finding],
  timeframe: Timeframe,
  incidents: [Incident],
  served: Service,
) {
  require are_true_to(incidents, case, findings), are_under(contract.id, incidents, case, findings)
  require timeframe.is_under(contract),
    timeframe.now == minute_of(case.as_of),
    takes_in(timeframe, incidents)
  require served.has_timings_of(incidents, contract, timeframe)
  claim lists_its_tickets(case, contract, findings, served.incidents)
  claim times_each_incident(case, contract, findings, timeframe.months, served.incidents)
  claim every timed in served.incidents {
    has_minute(timeframe.months, timeframe.time_zone, minute_of(timed.started_at))
  }

  claim every window: Span {
    minutes_down(case, contract, findings, served.incidents, window)
      == minutes_down_in(outages_among(contract, incidents), window)
  }

  // There's one lemma for each claim, in the same order.
  timings_keep_tickets(case, contract, findings, timeframe, incidents, served.incidents)
  incidents_follow_tickets(case, contract, findings, timeframe, incidents, served)
  incidents_have_months(case, contract, findings, timeframe, incidents, served.incidents)
  outage_follows_tickets(case, contract, findings, timeframe, incidents, served.incidents)
}

// Each ticket that `timed` lists has a timeline in `incident`, and the other way round.
spec fn pair_up(case: Case, incident: Incident, timed: TimedIncident) -> Bool {
  (every ticket in case.tickets {
    if timed.has(ticket) {
      any timeline in incident.timelines { timeline.is_true_to(ticket, case.as_of) }
    }
  })
    and every timeline in incident.timelines {
      any ticket in case.tickets {
        timed.has(ticket) and timeline.is_true_to(ticket, case.as_of)
      }
    }
}

proof fn tickets_pair_up(case: Case, incident: Incident, timed: TimedIncident) {
  require incident.is_true_to(case.tickets, case.as_of)
  require timed.tickets == incident.timelines.map(timeline => timeline.ticket)
  claim pair_up(case, incident, timed)
}

proof fn start_follows_tickets(case: Case, incident: Incident, timed: TimedIncident) {
  require pair_up(case, incident, timed), timed.started_at == moment_of(incident.start())
  claim starts_at_earliest_report(case, timed)
}

proof fn openness_follows_tickets(case: Case, incident: Incident, timed: TimedIncident) {
  require pair_up(case, incident, timed)
  require timed.is_open == incident.timelines.any(timeline => timeline.is_open)
  claim is_open_with_its_tickets(case, timed)
}

proof fn minutes_follow_tickets(
  case: Case,
  findings: [Finding],
  incident: Incident,
  timed: TimedIncident,
) {
  require pair_up(case, incident, timed)
  require incident.is_corrected_by(findings)
  claim every minute: Int {
    is_recorded_with_vendor(case, timed, minute) == incident.is_recorded_with_vendor(minute)
  }

  claim every minute: Int {
    is_still_down(case, findings, timed, minute) == covers(incident.vendor_periods, minute)
  }

  claim every minute: Int {
    is_running(case, findings, timed, minute) == covers(incident.running.spans, minute)
  }
}

proof fn responses_follow_tickets(
  case: Case,
  findings: [Finding],
  incident: Incident,
  timed: TimedIncident,
) {
  require pair_up(case, incident, timed), incident.is_corrected_by(findings)
  claim every minute: Int {
    has_response(case, findings, timed, minute)
      == any response in incident.responses { response <= minute }
  }
}

proof fn others_follow_tickets(case: Case, incident: Incident, timed: TimedIncident) {
  require pair_up(case, incident, timed), are_distinct(ids_of(incident.timelines))
  claim every at, timeline in incident.timelines {
    every minute: Int {
      if minute < minute_of(case.as_of) {
        is_another_open(case, timed, timeline.ticket, minute)
          == incident.is_another_open(at, minute)
      }
    }
  }
}

proof fn answer_is_real(
  case: Case,
  findings: [Finding],
  incident: Incident,
  timed: TimedIncident,
  answer: Minute,
) {
  require pair_up(case, incident, timed), are_distinct(ids_of(incident.timelines))
  require incident.is_corrected_by(findings)
  require incident.has_answer_in(answer)
  claim incident.start() <= answer <= minute_of(case.as_of)
  claim every minute in answer..minute_of(case.as_of) { is_answered(case, findings, timed, minute) }

  others_follow_tickets(case, incident, timed)
  minutes_follow_tickets(case, findings, incident, timed)
  responses_follow_tickets(case, findings, incident, timed)
}

proof fn answer_is_found(
  case: Case,
  findings: [Finding],
  incident: Incident,
  timed: TimedIncident,
  minute: Int,
) {
  require pair_up(case, incident, timed), are_distinct(ids_of(incident.timelines))
  require incident.is_corrected_by(findings)
  require minute < minute_of(case.as_of), is_answered(case, findings, timed, minute)
  claim any answer: Minute { answer <= minute and incident.has_answer_in(answer) }

  others_follow_tickets(case, incident, timed)
  minutes_follow_tickets(case, findings, incident, timed)
}

proof fn answer_follows_tickets(
  case: Case,
  findings: [Finding],
  incident: Incident,
  timed: TimedIncident,
  answer: Minute?,
) {
  require pair_up(case, incident, timed), are_distinct(ids_of(incident.timelines))
  require incident.is_corrected_by(findings)
  require incident.is_first_answer(answer)

  spec now = minute_of(case.as_of)
  spec stop = answer else now
  claim incident.start() <= stop <= now
  claim every minute: Int {
    if minute < now {
      is_answered(case, findings, timed, minute) == (stop <= minute)
    }
  } by {
    if minute < now and is_answered(case, findings, timed, minute) {
      answer_is_found(case, findings, incident, timed, minute)
    }
  }

  if answer is some(first) { answer_is_real(case, findings, incident, timed, first) }
}

proof fn ignored_is_unanswered(
  case: Case,
  findings: [Finding],
  incident: Incident,
  timed: TimedIncident,
) {
  require pair_up(case, incident, timed), minute_of(timed.started_at) == incident.start()
  require incident.is_true_to(case.tickets, case.as_of)
  claim every minute: Int {
    if is_ignored(case, findings, timed, minute) { not is_answered(case, findings, timed, minute) }
  }

  prove every ticket in case.tickets {
    every event in ticket.events {
      if timed.has(ticket) and event.type is :resolved { incident.start() <= minute_of(event.at) }
    }
  }
}

proof fn clocks_follow_tickets(
  case: Case,
  contract: Contract,
  findings: [Finding],
  timeframe: Timeframe,
  incident: Incident,
  timed: TimedIncident,
) {
  require incident.is_true_to(case.tickets, case.as_of),
    timeframe.is_under(contract),
    timeframe.now == minute_of(case.as_of)
  require incident.is_corrected_by(findings)
  require timed.is_timing_of(incident, contract, timeframe.shifts, timeframe.now)
  claim times_response_and_repair(case, contract, findings, timeframe.months, timed)

  tickets_pair_up(case, incident, timed)
  start_before_review(case, findings, [incident])
  ignored_is_unanswered(case, findings, incident, timed)
  if contract.severities.get(timed.severity) is some(terms) {
    prove every answer: Minute? {
      stop = answer else timeframe.now
      if incident.is_first_answer(answer)
          and timed.response.minutes == minutes_run(incident, terms.clock, timeframe.shifts, stop) {
        times_response_and_repair(case, contract, findings, timeframe.months, timed)
      }
    } by {
      if incident.is_first_answer(answer) {
        answer_follows_tickets(case, findings, incident, timed, answer)
        minutes_follow_tickets(case, findings, incident, timed)
        counts_agree(
          case,
          contract,
          findings,
          timeframe,
          incident,
          timed,
          terms.clock,
          answer else timeframe.now,
          timeframe.now,
        )
      }
    }
  }
}

proof fn counts_agree(
  case: Case,
  contract: Contract,
  findings: [Finding],
  timeframe: Timeframe,
  incident: Incident,
  timed: TimedIncident,
  coverage: Coverage,
  stop: Int,
  end: Int,
) {
  require incident.start() <= end <= timeframe.now, incident.start() <= stop
  require every minute: Int {
    covers(timeframe.shifts.spans, minute) == is_business_minute(contract, timeframe.months, minute)
  }

  require every minute: Int {
    is_running(case, findings, timed, minute) == covers(incident.running.spans, minute)
  }

  require every minute: Int {
    if minute < timeframe.now {
      is_answered(case, findings, timed, minute) == (stop <= minute)
    }
  }

  spec counted = range_list(incident.start(), end).filter(
    minute => is_running(case, findings, timed, minute)
      and (coverage is :around_the_clock or is_business_minute(contract, timeframe.months, minute))
  )
  claim counted.size == minutes_run(incident, coverage, timeframe.shifts, end)
  claim counted.count(minute => not is_answered(case, findings, timed, minute))
    == minutes_run(incident, coverage, timeframe.shifts, min(stop, end))

  decreases end - incident.start()

  if incident.start() < end {
    counts_agree(case, contract, findings, timeframe, incident, timed, coverage, stop, end - 1)
  }
}

proof fn corrections_follow_tickets(
  case: Case,
  findings: [Finding],
  incident: Incident,
  timed: TimedIncident,
) {
  require pair_up(case, incident, timed), incident.is_corrected_by(findings)
  require timed.started_at == moment_of(incident.start())
  require timed.counts_corrections(incident, minute_of(case.as_of))
  claim shows_corrections(case, findings, timed)

  minutes_follow_tickets(case, findings, incident, timed)
  prove minute_of(timed.started_at) == incident.start()
}

proof fn incidents_follow_tickets(
  case: Case,
  contract: Contract,
  findings: [Finding],
  timeframe: Timeframe,
  incidents: [Incident],
  service: Service,
) {
  require are_true_to(incidents, case, findings),
    are_timings_of(service.incidents, incidents, contract, timeframe)
  require timeframe.is_under(contract), timeframe.now == minute_of(case.as_of)
  claim every timed in service.incidents {
    starts_at_earliest_report(case, timed)
      and is_open_with_its_tickets(case, timed)
      and times_response_and_repair(case, contract, findings, timeframe.months, timed)
      and shows_corrections(case, findings, timed)
  } by {
    if incidents.first_where(
      incident => timed.is_timing_of(incident, contract, timeframe.shifts, timeframe.now)
    ) is some(incident) {
      tickets_pair_up(case, incident, timed)
      start_follows_tickets(case, incident, timed)
      openness_follows_tickets(case, incident, timed)
      clocks_follow_tickets(case, contract, findings, timeframe, incident, timed)
      corrections_follow_tickets(case, findings, incident, timed)
    }
  }
}

proof fn start_before_review(case: Case, findings: [Finding], incidents: [Incident]) {
  require are_true_to(incidents, case, findings)
  claim every incident in incidents {
    incident.start() <= minute_of(case.as_of)
      and minute_of(moment_of(incident.start())) == incident.start()
  }
}

spec fn takes_in(timeframe: Timeframe, incidents: [Incident]) -> Bool {
  last = timeframe.months.last() else return false
  start = month_span(timeframe.time_zone, timeframe.months[0]).start
  month_span(timeframe.time_zone, last).has(timeframe.now)
    and every incident in incidents { start <= incident.start() }
}

proof fn incidents_have_months(
  case: Case,
  contract: Contract,
  findings: [Finding],
  timeframe: Timeframe,
  incidents: [Incident],
  timed: [TimedIncident],
) {
  require are_true_to(incidents, case, findings),
    are_timings_of(timed, incidents, contract, timeframe)
  require timeframe.is_under(contract),
    timeframe.now == minute_of(case.as_of),
    takes_in(timeframe, incidents)
  claim every clocked in timed {
    has_minute(timeframe.months, timeframe.time_zone, minute_of(clocked.started_at))
  } by {
    start_before_review(case, findings, incidents)
    calendar.months_leave_no_gap(
      timeframe.time_zone,
      timeframe.months,
      timeframe.months.size - 1,
      minute_of(clocked.started_at),
    )
  }
}

proof fn outage_follows_tickets(
  case: Case,
  contract: Contract,
  findings: [Finding],
  timeframe: Timeframe,
  incidents: [Incident],
  timed: [TimedIncident],
) {
  require are_true_to(incidents, case, findings)
  require are_timings_of(timed, incidents, contract, timeframe),
    are_all_timed(incidents, timed, contract, timeframe)

  spec outages = outages_among(contract, incidents)
  claim every window: Span {
    minutes_down(case, contract, findings, timed, window) == minutes_down_in(outages, window)
  }

  prove every minute: Int {
    is_down(case, contract, findings, timed, minute)
      == outages.any(outage => covers(outage.running.spans, minute))
  } by {
    minute_is_down(case, contract, findings, timeframe, incidents, timed, minute)
  }
}

proof fn minute_is_down(
  case: Case,
  contract: Contract,
  findings: [Finding],
  timeframe: Timeframe,
  incidents: [Incident],
  timed: [TimedIncident],
  minute: Int,
) {
  require Int.min_value() <= minute <= Int.max_value()
  require are_true_to(incidents, case, findings)
  require are_timings_of(timed, incidents, contract, timeframe),
    are_all_timed(incidents, timed, contract, timeframe)
  claim is_down(case, contract, findings, timed, minute)
    == outages_among(contract, incidents).any(outage => covers(outage.running.spans, minute))

  prove every incident in incidents {
    every clocked in timed {
      if clocked.is_timing_of(incident, contract, timeframe.shifts, timeframe.now) {
        is_running(case, findings, clocked, minute) == covers(incident.running.spans, minute)
          and clocked.severity == incident.classification.severity
          and clocked.cause == incident.classification.cause
      }
    }
  } by {
    if clocked.is_timing_of(incident, contract, timeframe.shifts, timeframe.now) {
      tickets_pair_up(case, incident, clocked)
      minutes_follow_tickets(case, findings, incident, clocked)
    }
  }
}

// These are the incidents that the findings leave with this contract.
spec fn are_under(contract: Text, incidents: [Incident], case: Case, findings: [Finding]) -> Bool {
  opaque

  are_as_found = every incident in incidents {
    incident.classification.contract == contract
      and is_as_found(ids_of(incident.timelines), incident.classification, case.tickets, findings)
  }

  are_as_found and every ticket in case.tickets {
    if classified(findings, ticket).contract == contract {
      incidents.sum(incident => times_listed(incident.timelines, ticket.id)) == 1
    }
  }
}

proof fn ticket_goes_to_its_contract(
  case: Case,
  findings: [Finding],
  incidents: [Incident],
  ticket: Ticket,
) {
  require case.tickets.has(ticket)
  require every incident in incidents {
    is_as_found(ids_of(incident.timelines), incident.classification, case.tickets, findings)
  }

  spec theirs = incidents.filter(
    incident => incident.classification.contract == classified(findings, ticket).contract
  )
  claim theirs.sum(incident => times_listed(incident.timelines, ticket.id))
    == incidents.sum(incident => times_listed(incident.timelines, ticket.id))

  if incidents.last() is some(last) {
    prove if times_listed(last.timelines, ticket.id) > 0 { ids_of(last.timelines).has(ticket.id) }

    ticket_goes_to_its_contract(case, findings, incidents[..incidents.size - 1], ticket)
  }
}

proof fn timings_keep_tickets(
  case: Case,
  contract: Contract,
  findings: [Finding],
  timeframe: Timeframe,
  incidents: [Incident],
  timed: [TimedIncident],
) {
  require are_under(contract.id, incidents, case, findings),
    are_timings_of(timed, incidents, contract, timeframe)
  require every id: Text {
    times_shown(timed, id) == incidents.sum(incident => times_listed(incident.timelines, id))
  }

  claim lists_its_tickets(case, contract, findings, timed)
}

proof fn same_minutes_run_as_before(
  case: Case,
  contract: Contract,
  timeframe: Timeframe,
  records: Records,
  before: Service,
  after: Service,
) {
  require are_true_to(records.before, case, case.earlier_findings)
  require are_true_to(records.after, case, case.all_findings())
  require before.has_timings_of(records.before, contract, timeframe)
  require after.has_timings_of(records.after, contract, timeframe)
  claim every timed in before.incidents {
    if after.incidents.has(timed) {
      has_same_minutes(timed.tickets, records.before, records.after) == runs_as_before(case, timed)
    }
  } by {
    tickets_decide_minutes(case, case.earlier_findings, records.before, timed)
    tickets_decide_minutes(case, case.all_findings(), records.after, timed)
    if runs_as_before(case, timed)
        and records.before.first_where(one => ids_of(one.timelines) == timed.tickets) is some(was)
        and records.after.first_where(one => ids_of(one.timelines) == timed.tickets) is some(now) {
      spans.minutes_decide_spans(was.running, now.running)
    }
  }
}

proof fn tickets_decide_minutes(
  case: Case,
  findings: [Finding],
  incidents: [Incident],
  timed: TimedIncident,
) {
  require are_true_to(incidents, case, findings)
  claim every incident in incidents {
    if ids_of(incident.timelines) == timed.tickets {
      every minute: Int {
        is_running(case, findings, timed, minute) == covers(incident.running.spans, minute)
      }
    }
  } by {
    tickets_pair_up(case, incident, timed)
  }
}

proof fn changes_have_tickets(case: Case, contract: Contract, statement: Statement) {
  require names_what_changed(case, statement), follows_findings(case, contract, statement)
  require times_its_incidents(case, contract, statement),
    counts_outage_once(case, contract, statement)
  require follows_contract(contract, statement), pays_what_is_due(contract, statement)
  claim explains_its_months(statement)

  // With no ticket named, each side lists the same incidents once, so each month adds up the same.
  if statement.changed_tickets.is_empty() {
    (before, after) = (statement.incidents_before, statement.incidents_after)
    shown_once(case, contract, case.earlier_findings, before)
    shown_once(case, contract, case.all_findings(), after)
    same_incidents_same_service(case, contract, before, after)
    same_service_same_months(case, contract, statement, statement.months.size)
  }
}

spec fn are_shown_once(incidents: [TimedIncident]) -> Bool {
  every incident in incidents {
    incident.tickets.size > 0 and incidents.count_of(incident) == 1
  }
}

proof fn shown_once(
  case: Case,
  contract: Contract,
  findings: [Finding],
  incidents: [TimedIncident],
) {
  require lists_its_tickets(case, contract, findings, incidents)
  require every incident in incidents { starts_at_earliest_report(case, incident) }
  claim are_shown_once(incidents)
}

spec fn serve_alike(
  case: Case,
  contract: Contract,
  before: [TimedIncident],
  after: [TimedIncident],
  window: Span,
) -> Bool {
  (was, now) = (service.started_within(before, window), service.started_within(after, window))
  service.misses_of(was) == service.misses_of(now)
    and service.miss_cents_of(was) == service.miss_cents_of(now)
    and minutes_down(case, contract, case.earlier_findings, before, window)
      == minutes_down(case, contract, case.all_findings(), after, window)
}

proof fn same_incidents_same_service(
  case: Case,
  contract: Contract,
  before: [TimedIncident],
  after: [TimedIncident],
) {
  require are_the_changed_tickets([], case, before, after)
  require are_shown_once(before), are_shown_once(after)
  claim every window: Span { serve_alike(case, contract, before, after, window) }

  prove every incident in before + after {
    before.has(incident) and after.has(incident) and runs_as_before(case, incident)
  } by {
    prove incident.tickets.has(incident.tickets[0])
  }

  prove is_permutation(before, after)
  prove every minute: Int {
    is_down(case, contract, case.earlier_findings, before, minute)
      == is_down(case, contract, case.all_findings(), after, minute)
  }
}

proof fn same_service_same_months(
  case: Case,
  contract: Contract,
  statement: Statement,
  count: Int,
) {
  require 0 <= count <= statement.months.size
  require every window: Span {
    serve_alike(case, contract, statement.incidents_before, statement.incidents_after, window)
  }

  require counts_outage_once(case, contract, statement)
  require follows_contract(contract, statement), pays_what_is_due(contract, statement)
  claim every at in 0..count { statement.months[at].before == statement.months[at].after }
  decreases count

  if count > 0 {
    same_service_same_months(case, contract, statement, count - 1)
    change = statement.months[count - 1]
    prove change.before.outage_minutes == change.after.outage_minutes
    prove change.before.missed_targets == change.after.missed_targets
    prove change.before.service_credit_cents == change.after.service_credit_cents
    prove change.before.bad_months_in_a_row == change.after.bad_months_in_a_row
    prove change.before.penalty_cents == change.after.penalty_cents
  }
}

proof fn settlements_add_up(contract: Contract, months: [MonthlyChange]) {
  require every month in months { is_settled(contract, month) }

  spec added = months.sum(month => month.settlement.additional_cents)
  spec taken_back = months.sum(month => month.settlement.clawback_cents)
  claim is_fair_balance(contract, months, added - taken_back)

  if months.size > 0 { settlements_add_up(contract, months[..months.size - 1]) }
}
