// Lemmas for `names_what_changed`, and then for `explains_its_months`.
part of review

// Comparing spans, as the code does, is comparing every minute, as `names_what_changed` does.
proof fn same_minutes_run_as_before(
  case: Case,
  contract: Contract,
  timeframe: Timeframe,
  records: Records,
  before: Service,
  after: Service,
) {
  require are_true_to(records.before, case, case.earlier_findings)
  require are_true_to(records.after, case, case.all_findings())
  require before.has_timings_of(records.before, contract, timeframe)
  require after.has_timings_of(records.after, contract, timeframe)
  claim every timed in before.incidents {
    if after.incidents.has(timed) {
      has_same_minutes(timed.tickets, records.before, records.after) == runs_as_before(case, timed)
    }
  } by {
    tickets_decide_minutes(case, case.earlier_findings, records.before, timed)
    tickets_decide_minutes(case, case.all_findings(), records.after, timed)
    if runs_as_before(case, timed)
        and records.before.first_where(one => ids_of(one.timelines) == timed.tickets) is some(was)
        and records.after.first_where(one => ids_of(one.timelines) == timed.tickets) is some(now) {
      spans.minutes_decide_spans(was.running, now.running)
    }
  }
}

// Its list of tickets is enough to find the minutes in which a timed incident runs.
proof fn tickets_decide_minutes(
  case: Case,
  findings: [Finding],
  incidents: [Incident],
  timed: TimedIncident,
) {
  require are_true_to(incidents, case, findings)
  claim every incident in incidents {
    if ids_of(incident.timelines) == timed.tickets {
      every minute: Int {
        is_running(case, findings, timed, minute) == covers(incident.running.spans, minute)
      }
    }
  } by {
    tickets_pair_up(case, incident, timed)
  }
}

// `explains_its_months` follows from the other promises, by the rest of this file.
proof fn changes_have_tickets(case: Case, contract: Contract, statement: Statement) {
  require names_what_changed(case, statement), follows_findings(case, contract, statement)
  require times_its_incidents(case, contract, statement),
    counts_outage_once(case, contract, statement)
  require follows_contract(contract, statement), pays_what_is_due(contract, statement)
  claim explains_its_months(statement)

  // With no ticket named, each side lists the same incidents once, so each month adds up the same.
  if statement.changed_tickets.is_empty() {
    (before, after) = (statement.incidents_before, statement.incidents_after)
    shown_once(case, contract, case.earlier_findings, before)
    shown_once(case, contract, case.all_findings(), after)
    same_incidents_same_service(case, contract, before, after)
    same_service_same_months(case, contract, statement, statement.months.size)
  }
}

spec fn are_shown_once(incidents: [TimedIncident]) -> Bool {
  every incident in incidents {
    incident.tickets.size > 0 and incidents.count_of(incident) == 1
  }
}

proof fn shown_once(
  case: Case,
  contract: Contract,
  findings: [Finding],
  incidents: [TimedIncident],
) {
  require lists_its_tickets(case, contract, findings, incidents)
  require every incident in incidents { starts_at_earliest_report(case, incident) }
  claim are_shown_once(incidents)
}

// Both sides have the same misses and the same outage in the window.
spec fn serve_alike(
  case: Case,
  contract: Contract,
  before: [TimedIncident],
  after: [TimedIncident],
  window: Span,
) -> Bool {
  (was, now) = (service.started_within(before, window), service.started_within(after, window))
  service.misses_of(was) == service.misses_of(now)
    and service.miss_cents_of(was) == service.miss_cents_of(now)
    and minutes_down(case, contract, case.earlier_findings, before, window)
      == minutes_down(case, contract, case.all_findings(), after, window)
}

proof fn same_incidents_same_service(
  case: Case,
  contract: Contract,
  before: [TimedIncident],
  after: [TimedIncident],
) {
  require are_the_changed_tickets([], case, before, after)
  require are_shown_once(before), are_shown_once(after)
  claim every window: Span { serve_alike(case, contract, before, after, window) }

  prove every incident in before + after {
    before.has(incident) and after.has(incident) and runs_as_before(case, incident)
  } by {
    prove incident.tickets.has(incident.tickets[0])
  }

  prove is_permutation(before, after)
  prove every minute: Int {
    is_down(case, contract, case.earlier_findings, before, minute)
      == is_down(case, contract, case.all_findings(), after, minute)
  }
}

// A month's run of bad months rests on the month before, so this goes by induction on `count`.
proof fn same_service_same_months(
  case: Case,
  contract: Contract,
  statement: Statement,
  count: Int,
) {
  require 0 <= count <= statement.months.size
  require every window: Span {
    serve_alike(case, contract, statement.incidents_before, statement.incidents_after, window)
  }

  require counts_outage_once(case, contract, statement)
  require follows_contract(contract, statement), pays_what_is_due(contract, statement)
  claim every at in 0..count { statement.months[at].before == statement.months[at].after }
  decreases count

  if count > 0 {
    same_service_same_months(case, contract, statement, count - 1)
    change = statement.months[count - 1]
    prove change.before.outage_minutes == change.after.outage_minutes
    prove change.before.missed_targets == change.after.missed_targets
    prove change.before.service_credit_cents == change.after.service_credit_cents
    prove change.before.bad_months_in_a_row == change.after.bad_months_in_a_row
    prove change.before.penalty_cents == change.after.penalty_cents
  }
}
