// Works a case out twice, without the review's findings and with them, and settles the second
// result against the credits that were issued.
part promises, correction_promises, proofs/review
part proofs/review/tickets, proofs/review/clocks, proofs/review/changes
part proofs/review/months, proofs/review/outages, proofs/review/money

import json { Json }
import tzdata
import zone { Zone }
import ./calendar { Month, are_consecutive, has_minute, month_of, month_span }
import ./changes { Side, changed_tickets, has_same_minutes }
import ./clocks { TimedIncident, counts_as_outage, minutes_run }
import ./contracts { Cents, Contract, ContractError, Coverage }
import ./corrections { CorrectedPeriod }
import ./credits { Assessment, assess, counts_runs, is_capped }
import ./findings {
  Classification, Finding, are_merged, changes_only_what_it_overrides, classified, is_as_found,
  is_correction, is_disregarded, is_in_vendor_time, name_no_ticket_twice, overrides, runs,
}
import ./grouping { rebuild }
import ./incidents { Incident, ids_of, times_listed }
import ./service {
  Service, Timeframe, are_all_timed, are_timings_of, is_business_minute, measure, minutes_down_in,
  outages_among, times_shown,
}
import ./settlement { Settlement, settle }
import ./spans { Minute, Span, covers, minute_of, moment_of }
import ./termination { Right, rights }
import ./tickets { Ticket, are_distinct }

pub data Case is Json {
  as_of: Moment,
  contracts: List<Contract>,
  tickets: List<Ticket>,
  // This has no default, since leaving it out by mistake would pay every credit again.
  issued_credits: List<IssuedCredit>,
  earlier_findings: List<Finding> = [],
  findings: List<Finding>,
}

pub data IssuedCredit { contract: Text, month: Month, cents: Cents }

pub data Statement is Json {
  contract: Text,
  additional_cents: Cents,
  clawback_cents: Cents,
  balance_cents: Int,  // The customer is credited if it's positive, and invoiced if it's negative.
  termination_rights: List<Right>,
  months: List<MonthlyChange>,
  incidents_before: List<TimedIncident>,
  incidents_after: List<TimedIncident>,
  changed_tickets: List<Text>,
}

pub data MonthlyChange {
  month: Month,
  before: Assessment,
  after: Assessment,
  penalty_change_cents: Int,  // It's after the cap, and the settlement already includes it.
  settlement: Settlement,
}

// Returns what the month is overpaid by with or without the review. The case may have a slip.
pub fn MonthlyChange.unexplained_cents(self) -> Cents {
  spec issued = @settlement.issued_cents
  claim (result > 0) == (issued > @before.due_cents and issued > @after.due_cents)

  // It's all that's taken back or kept, beyond what the review took off the amount due.
  claim every contract: Contract {
    if @settlement.is_fair(contract, @after.due_cents) {
      explained = max(@before.due_cents - @after.due_cents, 0)
      result == max(@settlement.clawback_cents + @settlement.kept_cents - explained, 0)
    }
  }

  max(@settlement.issued_cents - max(@before.due_cents, @after.due_cents), 0)
}

// Returns a statement for each contract, in the order given.
pub fn recalculate(case: Case) -> List<Statement> {
  // A month gets what it's due, once and within the cap. Only a contract's clawback takes any back.
  claim if succeeds {
    result.size == case.contracts.size
      and every at, contract in case.contracts { pays_what_is_due(contract, result[at]) }
  }

  // Each month is settled against all that the case says was issued for it.
  claim if succeeds {
    every statement in result {
      counts_issued(
        statement.months,
        case.issued_credits.filter(credit => credit.contract == statement.contract),
      )
    }
  }

  // The balance is what's due less what was issued, and never takes back a credit that's kept.
  claim if succeeds {
    every at, contract in case.contracts { has_fair_balance(contract, result[at]) }
  }

  // Each ticket is in one incident, on one statement, as the findings say. No credit is left out.
  claim if succeeds {
    every at, contract in case.contracts { follows_findings(case, contract, result[at]) }
  }

  claim if succeeds {
    every ticket in case.tickets {
      has_one_statement(case, classified(case.earlier_findings, ticket).contract)
        and has_one_statement(case, classified(case.all_findings(), ticket).contract)
    }
  }

  claim if succeeds {
    every credit in case.issued_credits { has_one_statement(case, credit.contract) }
  }

  // No statement rests on a merge that has fewer tickets than it seems to.
  claim if succeeds { name_no_ticket_twice(case.all_findings()) }

  // An incident starts at its earliest report, and is open while any of its tickets is. Its clocks
  // count just the minutes in which the findings leave it running, and it says how many of them
  // were corrected. Closing a ticket isn't a response while another is open, or in vendor time.
  claim if succeeds {
    every at, contract in case.contracts { times_its_incidents(case, contract, result[at]) }
  }

  // A statement has each month from its incidents and credits to the review, in its own time zone.
  claim if succeeds {
    every at, contract in case.contracts { leaves_no_month_out(case, contract, result[at]) }
  }

  // A minute of outage counts once, however many tickets cover it, and a wait doesn't count.
  claim if succeeds {
    every at, contract in case.contracts { counts_outage_once(case, contract, result[at]) }
  }

  // Missed targets, bad months, credits and penalties follow from those minutes as the contract
  // says.
  claim if succeeds {
    every at, contract in case.contracts { follows_contract(contract, result[at]) }
  }

  // The customer is told of a right to leave, once, exactly when a condition for it is met.
  claim if succeeds {
    every at, contract in case.contracts { reports_rights(contract, result[at]) }
  }

  // A statement names the tickets of just the incidents that the review changed, each once.
  claim if succeeds {
    every statement in result { names_what_changed(case, statement) }
  }

  // So if any month's figures change, it names at least one.
  claim if succeeds {
    every statement in result { explains_its_months(statement) }
  }

  before = incidents_by_contract(case, case.earlier_findings)
  after = incidents_by_contract(case, case.earlier_findings + case.findings)
  issued = case.issued_credits.group_by(credit => credit.contract)
  check_listed(case.contracts, before.keys() + after.keys() + issued.keys())

  case.contracts.map(contract => {
    records = Records {
      before: before.get(contract.id) else [],
      after: after.get(contract.id) else [],
      issued: issued.get(contract.id) else [],
    }

    statement_for(case, contract, records)
  })
}

fn incidents_by_contract(case: Case, findings: [Finding]) -> Map<Text, List<Incident>> {
  claim if succeeds {
    every _, incidents in result { are_true_to(incidents, case, findings) }
  }

  claim if succeeds {
    every id: Text { are_under(id, result.get(id) else [], case, findings) }
  }

  claim if succeeds {
    every ticket in case.tickets { result.has(classified(findings, ticket).contract) }
  }

  claim if succeeds { name_no_ticket_twice(findings) }

  rebuilt = rebuild(case.tickets, findings, case.as_of)
  by_contract = rebuilt.group_by(incident => incident.classification.contract)
  prove every id: Text {
    (by_contract.get(id) else [])
      == rebuilt.filter(incident => incident.classification.contract == id)
  }

  prove every ticket in case.tickets {
    theirs = by_contract.get(classified(findings, ticket).contract) else []
    theirs.sum(incident => times_listed(incident.timelines, ticket.id)) == 1
  } by {
    ticket_goes_to_its_contract(case, findings, rebuilt, ticket)
  }

  by_contract
}

fn check_listed(listed: [Contract], named: [Text]) {
  claim if succeeds {
    every id in named { listed.count(contract => contract.id == id) == 1 }
  }

  var ids = Set<Text>()
  for at, contract in listed {
    invariant every id: Text {
      listed[..at].count(done => done.id == id) == Int(ids.has(id))
    }

    if ids.has(contract.id) { fail contract.error(:listed_twice) }
    ids.add(contract.id)
  }

  for id in named {
    if not ids.has(id) { fail ContractError { contract: id, problem: :not_listed } }
  }
}

// One contract's part of a case.
data Records { before: [Incident], after: [Incident], issued: List<IssuedCredit> }

fn statement_for(case: Case, contract: Contract, records: Records) -> Statement {
  proved require are_true_to(records.before, case, case.earlier_findings)
  proved require are_true_to(records.after, case, case.all_findings())
  proved require are_under(contract.id, records.before, case, case.earlier_findings)
  proved require are_under(contract.id, records.after, case, case.all_findings())
  proved require records.issued
    == case.issued_credits.filter(credit => credit.contract == contract.id)
  claim if succeeds {
    pays_what_is_due(contract, result) and counts_issued(result.months, records.issued)
  }

  claim if succeeds { has_fair_balance(contract, result) }
  claim if succeeds { follows_findings(case, contract, result) }
  claim if succeeds { times_its_incidents(case, contract, result) }

  claim if succeeds { leaves_no_month_out(case, contract, result) }
  claim if succeeds { counts_outage_once(case, contract, result) }
  claim if succeeds { follows_contract(contract, result) }
  claim if succeeds { reports_rights(contract, result) }
  claim if succeeds { names_what_changed(case, result) }
  claim if succeeds { explains_its_months(result) } by {
    changes_have_tickets(case, contract, result)
  }

  time_zone = contract.load_time_zone()
  timeframe = timeframe_of(contract, time_zone, records, case.as_of)
  service_before = measure(contract, records.before, timeframe)
  service_after = measure(contract, records.after, timeframe)
  before = assess(contract, service_before.months)
  after = assess(contract, service_after.months)

  proof service_follows_case(
    case, contract, case.earlier_findings, timeframe, records.before, service_before,
  )
  proof service_follows_case(
    case,
    contract,
    case.all_findings(),
    timeframe,
    records.after,
    service_after,
  )

  changed = changed_tickets(
    Side { rebuilt: records.before, timed: service_before.incidents },
    Side { rebuilt: records.after, timed: service_after.incidents },
  )
  prove are_the_changed_tickets(
    changed, case, service_before.incidents, service_after.incidents,
  ) by {
    same_minutes_run_as_before(case, contract, timeframe, records, service_before, service_after)
  }

  months = settle_months(contract, timeframe.months, before, after, records.issued)
  prove months.map(change => change.month) == timeframe.months
  prove months.map(change => change.before) == before, months.map(change => change.after) == after
  proof settlements_add_up(contract, months)

  additional_cents = contract.add_up(months.map(month => month.settlement.additional_cents))
  clawback_cents = contract.add_up(months.map(month => month.settlement.clawback_cents))
  Statement {
    contract: contract.id,
    additional_cents,
    clawback_cents,
    // This isn't simply due less issued, which would take back what the customer may keep.
    balance_cents: additional_cents - clawback_cents,
    termination_rights: rights(contract.termination, timeframe.months, before, after),
    months,
    incidents_before: service_before.incidents,
    incidents_after: service_after.incidents,
    changed_tickets: changed,
  }
}

fn settle_months(
  contract: Contract,
  months: [Month],
  before: [Assessment],
  after: [Assessment],
  issued: [IssuedCredit],
) -> List<MonthlyChange> {
  require before.size == months.size, after.size == months.size
  proved require every month in before + after { is_capped(contract, month) }
  claim if succeeds {
    result.size == months.size and every at, change in result {
      change.month == months[at] and change.before == before[at] and change.after == after[at]
    }
  }

  claim if succeeds {
    every change in result {
      is_settled(contract, change) and does_no_harm(contract, change)
    }
  }

  claim if succeeds { counts_issued(result, issued) }

  issued_for = issued.group_by(credit => credit.month)
  var changes = List<MonthlyChange>()
  for at, month in months {
    granted = issued_for.get(month) else []
    issued_cents = contract.add_up(granted.map(credit => credit.cents))
    changes.push(MonthlyChange {
      month,
      before: before[at],
      after: after[at],
      penalty_change_cents: after[at].payable_penalty_cents() - before[at].payable_penalty_cents(),
      settlement: settle(contract, issued_cents, after[at].due_cents),
    })
  }

  changes
}

// The timeframe runs from the first month that has an incident or a credit, through that of
// `as_of`.
fn timeframe_of(contract: Contract, time_zone: Zone, records: Records, as_of: Moment) -> Timeframe {
  proved require identical(tzdata.load(contract.time_zone), some(time_zone))
  proved require every incident in records.before + records.after {
    incident.start() <= minute_of(as_of)
  }

  claim if succeeds { result.is_under(contract) and result.now == minute_of(as_of) }
  claim if succeeds {
    takes_in(result, records.before) and takes_in(result, records.after)
  }

  claim if succeeds {
    every credit in records.issued { result.months.has(credit.month) }
  }

  now = minute_of(as_of)
  starts = records.before.map(incident => incident.start())
    + records.after.map(incident => incident.start())
  earliest = starts.min() else now
  last = month_of(time_zone, now) else fail contract.error(:year_out_of_range)
  var first = month_of(time_zone, earliest) else fail contract.error(:year_out_of_range)
  spec first_with_incident = first
  for at, credit in records.issued {
    invariant first <= first_with_incident
    invariant every done in records.issued[..at] { first <= done.month <= last }

    if credit.month > last { fail contract.error(:credit_after_review(credit.month)) }
    if credit.month < first { first = credit.month }
  }

  proof calendar.months_fit_together(time_zone, first, first_with_incident)
  Timeframe.new(contract, time_zone, first, last, now)
}
