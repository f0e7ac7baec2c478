// What `recalculate` promises of a statement. Each promise is put in terms of the case and the
// statement alone, so that it covers every step between them.
part of review

spec fn Case.all_findings(self) -> [Finding] { @earlier_findings + @findings }

spec fn Statement.all_incidents(self) -> [TimedIncident] { @incidents_before + @incidents_after }

spec fn Statement.month_list(self) -> [Month] { @months.map(change => change.month) }

spec fn Statement.months_before(self) -> [Assessment] { @months.map(change => change.before) }

spec fn Statement.months_after(self) -> [Assessment] { @months.map(change => change.after) }

// Tickets: each is in one incident, as the findings say.

spec fn lists_its_tickets(
  case: Case,
  contract: Contract,
  findings: [Finding],
  incidents: [TimedIncident],
) -> Bool {
  opaque

  are_as_found = every incident in incidents {
    classification = Classification {
      contract: contract.id,
      severity: incident.severity,
      cause: incident.cause,
    }

    is_as_found(incident.tickets, classification, case.tickets, findings)
  }

  are_as_found and every ticket in case.tickets {
    if classified(findings, ticket).contract == contract.id {
      times_shown(incidents, ticket.id) == 1
    }
  }
}

spec fn follows_findings(case: Case, contract: Contract, statement: Statement) -> Bool {
  lists_its_tickets(case, contract, case.earlier_findings, statement.incidents_before)
    and lists_its_tickets(case, contract, case.all_findings(), statement.incidents_after)
}

spec fn has_one_statement(case: Case, id: Text) -> Bool {
  case.contracts.count(contract => contract.id == id) == 1
}

// Clocks: an incident's figures follow from its tickets and their corrections.

spec fn starts_at_earliest_report(case: Case, incident: TimedIncident) -> Bool {
  opaque

  any first in case.tickets {
    incident.has(first)
      and incident.started_at == moment_of(minute_of(first.reported_at))
      and every other in case.tickets {
        if incident.has(other) { minute_of(first.reported_at) <= minute_of(other.reported_at) }
      }
  }
}

spec fn is_open_with_its_tickets(case: Case, incident: TimedIncident) -> Bool {
  opaque

  incident.is_open == case.tickets.any(ticket => incident.has(ticket) and ticket.is_open())
}

spec fn is_running(case: Case, findings: [Finding], incident: TimedIncident, minute: Int) -> Bool {
  any ticket in case.tickets {
    incident.has(ticket)
      and runs(findings, ticket.id, minute, ticket.is_with_vendor(minute, case.as_of))
  }
}

spec fn is_recorded_with_vendor(case: Case, incident: TimedIncident, minute: Int) -> Bool {
  any ticket in case.tickets {
    incident.has(ticket) and ticket.is_with_vendor(minute, case.as_of)
  }
}

spec fn shows_corrections(case: Case, findings: [Finding], incident: TimedIncident) -> Bool {
  opaque

  minutes = range_list(minute_of(incident.started_at), minute_of(case.as_of))
  added = minutes.count(
    minute => is_running(case, findings, incident, minute)
      and not is_recorded_with_vendor(case, incident, minute)
  )
  removed = minutes.count(
    minute => is_recorded_with_vendor(case, incident, minute)
      and not is_running(case, findings, incident, minute)
  )
  incident.added_minutes == added and incident.removed_minutes == removed
}

spec fn has_response(
  case: Case,
  findings: [Finding],
  incident: TimedIncident,
  minute: Int,
) -> Bool {
  any ticket in case.tickets {
    incident.has(ticket) and any event in ticket.events {
      event.type is :responded
        and minute_of(event.at) <= minute
        and not is_disregarded(findings, ticket.id, minute_of(event.at))
    }
  }
}

spec fn is_still_down(
  case: Case,
  findings: [Finding],
  incident: TimedIncident,
  minute: Int,
) -> Bool {
  any ticket in case.tickets {
    incident.has(ticket) and is_in_vendor_time(findings, ticket.id, minute)
  }
}

spec fn is_another_open(case: Case, incident: TimedIncident, id: Text, minute: Int) -> Bool {
  any other in case.tickets {
    incident.has(other) and other.id != id and other.is_open_at_end_of(minute)
  }
}

spec fn is_answered(case: Case, findings: [Finding], incident: TimedIncident, minute: Int) -> Bool {
  opaque

  has_response(case, findings, incident, minute) or any ticket in case.tickets {
    incident.has(ticket) and any event in ticket.events {
      event.type is :resolved
        and minute_of(event.at) <= minute
        and not is_another_open(case, incident, ticket.id, minute_of(event.at))
        and not is_still_down(case, findings, incident, minute_of(event.at))
    }
  }
}

// Nobody has responded, and a ticket that the incident began with has never been resolved.
spec fn is_ignored(case: Case, findings: [Finding], incident: TimedIncident, minute: Int) -> Bool {
  opaque

  not has_response(case, findings, incident, minute) and any first in case.tickets {
    incident.has(first)
      and minute_of(first.reported_at) == minute_of(incident.started_at)
      and not first.had(:resolved, minute)
  }
}

// Both clocks count the minutes in which the incident runs, so they leave out waits. The response
// clock stops once it's answered.
spec fn times_response_and_repair(
  case: Case,
  contract: Contract,
  findings: [Finding],
  months: [Month],
  incident: TimedIncident,
) -> Bool {
  opaque

  terms = contract.severities.get(incident.severity) else return false
  counted = range_list(minute_of(incident.started_at), minute_of(case.as_of)).filter(
    minute => is_running(case, findings, incident, minute)
      and (terms.clock is :around_the_clock or is_business_minute(contract, months, minute))
  )
  incident.repair.minutes == counted.size
    and incident.response.minutes
      == counted.count(minute => not is_answered(case, findings, incident, minute))
    // Closing other tickets can't hide any of the time for which the customer was ignored.
    and incident.response.minutes
      >= counted.count(minute => is_ignored(case, findings, incident, minute))
}

spec fn times_each_incident(
  case: Case,
  contract: Contract,
  findings: [Finding],
  months: [Month],
  incidents: [TimedIncident],
) -> Bool {
  every incident in incidents {
    starts_at_earliest_report(case, incident)
      and is_open_with_its_tickets(case, incident)
      and times_response_and_repair(case, contract, findings, months, incident)
      and shows_corrections(case, findings, incident)
  }
}

spec fn times_its_incidents(case: Case, contract: Contract, statement: Statement) -> Bool {
  months = statement.month_list()
  times_each_incident(case, contract, case.earlier_findings, months, statement.incidents_before)
    and times_each_incident(case, contract, case.all_findings(), months, statement.incidents_after)
}

// Changes: a statement names just the incidents that the review changed.

spec fn runs_as_before(case: Case, incident: TimedIncident) -> Bool {
  opaque

  every minute: Int {
    is_running(case, case.earlier_findings, incident, minute)
      == is_running(case, case.all_findings(), incident, minute)
  }
}

// An incident has changed unless it has the same figures as before, and runs in the same minutes.
spec fn are_the_changed_tickets(
  ids: [Text],
  case: Case,
  before: [TimedIncident],
  after: [TimedIncident],
) -> Bool {
  opaque

  are_distinct(ids) and every id: Text {
    ids.has(id) == any incident in before + after {
      incident.tickets.has(id)
        and not (before.has(incident) and after.has(incident) and runs_as_before(case, incident))
    }
  }
}

spec fn names_what_changed(case: Case, statement: Statement) -> Bool {
  are_the_changed_tickets(
    statement.changed_tickets, case, statement.incidents_before, statement.incidents_after,
  )
}

// No month's figures change without a ticket to show for it.
spec fn explains_its_months(statement: Statement) -> Bool {
  opaque

  statement.changed_tickets.size > 0
    or every change in statement.months { change.before == change.after }
}

// Months: a statement leaves none out.

spec fn leaves_no_month_out(case: Case, contract: Contract, statement: Statement) -> Bool {
  opaque

  time_zone = tzdata.load(contract.time_zone) else return false
  months = statement.month_list()
  last = months.last() else return false
  has_incidents = every incident in statement.all_incidents() {
    has_minute(months, time_zone, minute_of(incident.started_at))
  }

  has_credits = every credit in case.issued_credits {
    if credit.contract == contract.id { months.has(credit.month) }
  }

  are_consecutive(months)
    and month_span(time_zone, last).has(minute_of(case.as_of))
    and has_incidents
    and has_credits
}

// Outages: each minute counts once.

spec fn is_down(
  case: Case,
  contract: Contract,
  findings: [Finding],
  incidents: [TimedIncident],
  minute: Int,
) -> Bool {
  any incident in incidents {
    counts_as_outage(contract, incident.severity, incident.cause)
      and is_running(case, findings, incident, minute)
  }
}

spec fn minutes_down(
  case: Case,
  contract: Contract,
  findings: [Finding],
  incidents: [TimedIncident],
  window: Span,
) -> Int {
  opaque

  range_list(window.start, window.end)
    .count(minute => is_down(case, contract, findings, incidents, minute))
}

spec fn counts_outage_once(case: Case, contract: Contract, statement: Statement) -> Bool {
  opaque

  time_zone = tzdata.load(contract.time_zone) else return false
  every change in statement.months {
    window = month_span(time_zone, change.month)
    change.before.outage_minutes
        == minutes_down(case, contract, case.earlier_findings, statement.incidents_before, window)
      and change.after.outage_minutes
        == minutes_down(case, contract, case.all_findings(), statement.incidents_after, window)
  }
}

// The contract: credits, penalties and rights to leave follow its terms.

spec fn is_assessed(
  contract: Contract,
  incidents: [TimedIncident],
  window: Span,
  month: Assessment,
) -> Bool {
  opaque

  started = service.started_within(incidents, window)
  month.missed_targets == service.misses_of(started)
    and month.follows_service(contract, window.end - window.start, service.miss_cents_of(started))
    and credits.is_penalized(contract, month)
}

spec fn follows_contract(contract: Contract, statement: Statement) -> Bool {
  opaque

  time_zone = tzdata.load(contract.time_zone) else return false
  are_months_assessed = every change in statement.months {
    window = month_span(time_zone, change.month)
    is_assessed(contract, statement.incidents_before, window, change.before)
      and is_assessed(contract, statement.incidents_after, window, change.after)
  }

  are_months_assessed
    and counts_runs(statement.months_before())
    and counts_runs(statement.months_after())
    and every incident in statement.all_incidents() { incident.is_judged_by(contract) }
}

spec fn reports_rights(contract: Contract, statement: Statement) -> Bool {
  opaque

  termination.are_the_rights(
    statement.termination_rights,
    contract.termination,
    statement.month_list(),
    statement.months_before(),
    statement.months_after(),
  )
}

// Money: a month gets what it's due, and the balance adds up the months.

// This is in the words of the people who rely on it.
spec fn does_no_harm(contract: Contract, change: MonthlyChange) -> Bool {
  issued = change.settlement.issued_cents
  held = change.settlement.held_cents()
  due = change.after.due_cents
  is_within_cap =
    held <= contract.monthly_cap_cents or (held == issued and not contract.allows_clawback)
  is_paid_once = due <= held <= max(due, issued)
  is_within_cap
    and is_paid_once
    and (contract.allows_clawback or change.settlement.clawback_cents == 0)
}

// The penalty gets the room that the service credit leaves under the cap.
spec fn penalty_paid(contract: Contract, month: Assessment) -> Int {
  min(month.penalty_cents, max(contract.monthly_cap_cents - month.service_credit_cents, 0))
}

spec fn is_settled(contract: Contract, change: MonthlyChange) -> Bool {
  opaque

  is_capped(contract, change.before)
    and is_capped(contract, change.after)
    and change.settlement.is_fair(contract, change.after.due_cents)
    and change.penalty_change_cents
      == penalty_paid(contract, change.after) - penalty_paid(contract, change.before)
}

spec fn pays_what_is_due(contract: Contract, statement: Statement) -> Bool {
  statement.contract == contract.id
    and statement.additional_cents
      == statement.months.sum(month => month.settlement.additional_cents)
    and statement.clawback_cents == statement.months.sum(month => month.settlement.clawback_cents)
    and every month in statement.months {
      is_settled(contract, month) and does_no_harm(contract, month)
    }
}

spec fn counts_issued(months: [MonthlyChange], issued: [IssuedCredit]) -> Bool {
  every change in months {
    change.settlement.issued_cents
      == issued.filter(credit => credit.month == change.month).sum(credit => credit.cents)
  }
}

// It's negative if the month was overpaid.
spec fn shortfall(change: MonthlyChange) -> Int {
  change.after.due_cents - change.settlement.issued_cents
}

spec fn is_fair_balance(contract: Contract, months: [MonthlyChange], cents: Int) -> Bool {
  opaque

  if contract.allows_clawback { return cents == months.sum(month => shortfall(month)) }

  // Without clawback, the customer is never invoiced, and gets each month's shortfall in full.
  cents >= 0 and cents == months.sum(month => max(shortfall(month), 0))
}

spec fn has_fair_balance(contract: Contract, statement: Statement) -> Bool {
  is_fair_balance(contract, statement.months, statement.balance_cents)
}

// Once a statement's settlements are recorded, one whose months are due the same has no balance.
pub proof fn settling_clears_the_balance(contract: Contract, first: Statement, next: Statement) {
  require pays_what_is_due(contract, first), has_fair_balance(contract, next)
  require every month in next.months {
    any settled in first.months {
      month.after.due_cents == settled.after.due_cents
        and month.settlement.issued_cents == settled.settlement.held_cents()
    }
  }

  claim next.balance_cents == 0
}
