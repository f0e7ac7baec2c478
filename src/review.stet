// The library's entry point. It works a case out twice, without the review's findings and with
// them, and settles the second result against the credits that were issued.
import json { Json }
import tzdata
import ./calendar { Month, month_of }
import ./clocks { TimedIncident }
import ./contracts { Cents, Contract, ContractError }
import ./credits { Assessment, assess, is_capped }
import ./incidents { Finding, Incident, rebuild }
import ./service { Period, measure }
import ./settlement { Settlement, settle }
import ./spans { minute_of }
import ./termination { Right, rights }
import ./tickets { Ticket }

pub data Case is Json {
  as_of: Moment,
  contracts: List<Contract>,
  tickets: List<Ticket>,
  // This has no default, since leaving it out by mistake would pay every credit again.
  issued_credits: List<IssuedCredit>,
  earlier_findings: List<Finding> = [],
  findings: List<Finding>,
}

pub data IssuedCredit { contract: Text, month: Month, cents: Cents }

pub data Statement is Json {
  contract: Text,
  additional_cents: Cents,
  clawback_cents: Cents,
  termination_rights: List<Right>,
  months: List<MonthlyChange>,
  incidents_before: List<TimedIncident>,
  incidents_after: List<TimedIncident>,
}

pub data MonthlyChange {
  month: Month,
  before: Assessment,
  after: Assessment,
  penalty_change_cents: Int,  // It's after the cap, and the settlement already includes it.
  settlement: Settlement,
}

// The promises about money, in the words of the people who rely on them.
spec fn does_no_harm(contract: Contract, change: MonthlyChange) -> Bool {
  issued = change.settlement.issued_cents
  held = change.settlement.held_cents()
  due = change.after.due_cents
  is_within_cap =
    held <= contract.monthly_cap_cents or (held == issued and not contract.allows_clawback)
  is_paid_once = due <= held <= max(due, issued)
  is_within_cap
    and is_paid_once
    and (contract.allows_clawback or change.settlement.clawback_cents == 0)
}

spec fn is_sound(contract: Contract, statement: Statement) -> Bool {
  statement.contract == contract.id
    and statement.additional_cents
      == statement.months.sum(month => month.settlement.additional_cents)
    and statement.clawback_cents == statement.months.sum(month => month.settlement.clawback_cents)
    and every month in statement.months {
      is_capped(contract, month.after) and does_no_harm(contract, month)
    }
}

spec fn counts_issued(months: [MonthlyChange], issued: [IssuedCredit]) -> Bool {
  every change in months {
    change.settlement.issued_cents
      == issued.filter(credit => credit.month == change.month).sum(credit => credit.cents)
  }
}

// Returns a statement for each contract, in the order given.
pub fn recalculate(case: Case) -> List<Statement> {
  claim if succeeds {
    result.size == case.contracts.size
      and every at, contract in case.contracts { is_sound(contract, result[at]) }
  }

  // Each month is settled against all that the case says was issued for it.
  claim if succeeds {
    every statement in result {
      counts_issued(
        statement.months,
        case.issued_credits.filter(credit => credit.contract == statement.contract),
      )
    }
  }

  before = incidents_by_contract(case, case.earlier_findings)
  after = incidents_by_contract(case, case.earlier_findings + case.findings)
  issued = case.issued_credits.group_by(credit => credit.contract)
  check_listed(case.contracts, before.keys() + after.keys() + issued.keys())

  case.contracts.map(contract => {
    records = Records {
      before: before.get(contract.id) else [],
      after: after.get(contract.id) else [],
      issued: issued.get(contract.id) else [],
    }

    statement_for(contract, records, case.as_of)
  })
}

fn incidents_by_contract(case: Case, findings: [Finding]) -> Map<Text, List<Incident>> {
  rebuild(case.tickets, findings, case.as_of).group_by(incident => incident.classification.contract)
}

fn check_listed(listed: [Contract], named: [Text]) {
  var ids = Set<Text>()
  for contract in listed {
    if ids.has(contract.id) { fail contract.error(:listed_twice) }
    ids.add(contract.id)
  }

  for id in named {
    if not ids.has(id) { fail ContractError { contract: id, problem: :not_listed } }
  }
}

// One contract's part of a case.
data Records { before: List<Incident>, after: List<Incident>, issued: List<IssuedCredit> }

fn statement_for(contract: Contract, records: Records, as_of: Moment) -> Statement {
  claim if succeeds {
    is_sound(contract, result) and counts_issued(result.months, records.issued)
  }

  period = period_of(contract, records, as_of)
  service_before = measure(contract, records.before, period)
  service_after = measure(contract, records.after, period)
  before = assess(contract, service_before.months)
  after = assess(contract, service_after.months)

  issued_for = records.issued.group_by(credit => credit.month)
  var months = List<MonthlyChange>()
  for at, month in period.months {
    issued = issued_for.get(month) else []
    issued_cents = contract.add_up(issued.map(credit => credit.cents))
    months.push(MonthlyChange {
      month,
      before: before[at],
      after: after[at],
      penalty_change_cents: after[at].payable_penalty_cents() - before[at].payable_penalty_cents(),
      settlement: settle(contract, issued_cents, after[at].due_cents),
    })
  }

  Statement {
    contract: contract.id,
    additional_cents: contract.add_up(months.map(month => month.settlement.additional_cents)),
    clawback_cents: contract.add_up(months.map(month => month.settlement.clawback_cents)),
    termination_rights: rights(contract.termination, period.months, before, after),
    months,
    incidents_before: service_before.incidents,
    incidents_after: service_after.incidents,
  }
}

// The period runs from the first month that has an incident or a credit, through that of `as_of`.
fn period_of(contract: Contract, records: Records, as_of: Moment) -> Period {
  time_zone =
    tzdata.load(contract.time_zone) else fail contract.error(:unknown_time_zone(contract.time_zone))
  now = minute_of(as_of)
  earliest = (records.before + records.after).map(incident => incident.start()).min() else now
  last = month_of(time_zone, now) else fail contract.error(:year_out_of_range)
  var first = month_of(time_zone, earliest) else fail contract.error(:year_out_of_range)
  for credit in records.issued {
    if credit.month > last { fail contract.error(:credit_after_review(credit.month)) }
    if credit.month < first { first = credit.month }
  }

  Period.new(contract, time_zone, first, last, now)
}
