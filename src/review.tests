import time
import ./contracts { Run }
import ./samples { acme, at, blame, credit, merge, regrade, ticket, transfer }

// January and March each had an hour's outage, which was paid for. February had three minor
// tickets.
fn first_quarter(findings: [Finding]) -> Case {
  Case {
    as_of: at("03-31 00:00"),
    contracts: [Contract { ..acme(), termination: [:bad_months_in_a_row(Run { count: 3 })] }],
    tickets: [
      ticket("Jan", "01-05 09:00", [("01-05 10:00", :resolved)]),
      ticket("A", "02-02 09:00", [("02-02 11:00", :resolved)]),
      ticket("B", "02-02 10:00", [("02-02 13:00", :resolved)]),
      ticket("C", "02-02 12:00", [("02-02 14:00", :resolved)]),
      ticket("Mar", "03-02 09:00", [("03-02 10:00", :resolved)]),
    ],
    issued_credits: [credit(3, 1000), credit(1, 1100), credit(3, 100)],
    earlier_findings: [regrade("Jan", "severe"), regrade("Mar", "severe")],
    findings,
  }
}

test "a review that finds nothing changes nothing" {
  statement = recalculate(first_quarter([]))[0]
  expect statement.additional_cents == 0 and statement.termination_rights.is_empty()
  expect statement.months.all(month => month.before == month.after)
}

test "three minor tickets were really one severe outage" {
  statement = recalculate(first_quarter([merge(["A", "B", "C"], "severe")]))[0]
  expect statement.months.map(month => month.after.outage_minutes) == [60, 300, 60]
  expect statement.months.map(month => month.penalty_change_cents) == [0, 500, 900]
  expect statement.months.map(month => month.settlement.additional_cents) == [0, 1800, 900]
  expect statement.additional_cents == 2700
  expect statement.termination_rights.map(right => "{right.month} {right.status.name}")
    == ["2026-03 arisen"]
}

test "a condition that a contract lists twice gives one right to leave" {
  var case = first_quarter([merge(["A", "B", "C"], "severe")])
  case.contracts[0].termination = [3, 2, 3].map(count => :bad_months_in_a_row(Run { count }))
  (three, two) = (case.contracts[0].termination[0], case.contracts[0].termination[1])
  expect recalculate(case)[0].termination_rights.map(right => (right.month, right.condition))
    == [(samples.month(2), two), (samples.month(3), three), (samples.month(3), two)]
}

test "an overpaid month isn't set against another's shortfall" {
  var case = first_quarter([merge(["A", "B", "C"], "severe"), blame("Jan", :customer)])
  protected = recalculate(case)[0]
  expect (protected.additional_cents, protected.clawback_cents) == (1800, 0)
  expect protected.months[0].settlement.kept_cents == 1100

  case.contracts[0].allows_clawback = true
  exposed = recalculate(case)[0]
  expect (exposed.additional_cents, exposed.clawback_cents) == (1800, 1100)
}

test "breaking a run of bad months lowers the later penalties" {
  var case = first_quarter([blame("B", :customer)])
  case.earlier_findings.push(merge(["A", "B", "C"], "severe"))
  expect recalculate(case)[0].months.map(month => month.penalty_change_cents) == [0, -500, -900]
}

test "an incident that moves to another contract is judged by that one" {
  var case = first_quarter([transfer("Mar", "globex")])
  case.contracts.push(Contract { ..acme(), id: "globex", monthly_cap_cents: 700 })
  statements = recalculate(case)
  expect statements[0].months[2].settlement.kept_cents == 1100
  expect statements[1].additional_cents == 700 and statements[1].months.size == 1
}

// Its tickets are all severe, and nothing was issued or found.
fn outages_in(time_zone: Str, as_of: Str, listed: [Ticket]) -> Case {
  Case {
    as_of: at(as_of),
    contracts: [Contract { ..acme(), time_zone }],
    tickets: listed.map(reported => Ticket { ..reported, severity: "severe" }),
    issued_credits: [],
    findings: [],
  }
}

// Gives each month's outage minutes and missed targets, after the review.
fn service_in(statement: Statement) -> List<Text> {
  statement.months.map(row => "{row.month} {row.after.outage_minutes} {row.after.missed_targets}")
}

test "a contract's months go by its own time zone" {
  listed = [ticket("A", "03-01 03:00", [("03-01 06:00", :resolved)])]
  expect service_in(recalculate(outages_in("America/New_York", "04-01 03:59", listed))[0])
    == ["2026-02 120 1", "2026-03 60 0"]
  expect service_in(recalculate(outages_in("UTC", "04-01 03:59", listed))[0])
    == ["2026-03 180 1", "2026-04 0 0"]

  evening = [ticket("A", "02-28 15:00", [("02-28 16:00", :resolved)])]
  expect service_in(recalculate(outages_in("Asia/Tokyo", "03-31 15:00", evening))[0])
    == ["2026-03 60 1", "2026-04 0 0"]
}

// One minute into November 2009, the clocks in St. John's went back to 23:01 on October 31.
test "a month that has begun stays on the statement when the clocks go back" {
  midnight = time.parse("2009-11-01T00:00:00-02:30") else panic("a test's time is valid")
  var case = outages_in("America/St_Johns", "01-01 00:00", [ticket("A", "01-01 00:00")])
  case.as_of = midnight + 50m
  (minutes_in, expected) =
    each((-30, "2009-10 30 1, 2009-11 50 0"), (0, "2009-11 50 1"), (10, "2009-11 40 1"))
  case.tickets[0].reported_at = midnight + 1m * minutes_in
  expect service_in(recalculate(case)[0]).join(", ") == expected
}

test "an incident that moves keeps its month on both statements" {
  var case =
    outages_in("UTC", "03-31 00:00", [ticket("A", "01-05 09:00", [("01-05 10:00", :resolved)])])
  case.contracts[0].termination = [:bad_months_in_a_row(Run { count: 1 })]
  case.contracts.push(Contract { ..case.contracts[0], id: "globex" })
  case.findings = [transfer("A", "globex")]

  statements = recalculate(case)
  expect service_in(statements[0]) == ["2026-01 0 0", "2026-02 0 0", "2026-03 0 0"]
  expect statements[0].months[0].before.due_cents == 1100
  expect statements[0].termination_rights.map(right => right.status) == [:withdrawn]
  expect service_in(statements[1]) == ["2026-01 60 1", "2026-02 0 0", "2026-03 0 0"]
  expect statements[1].additional_cents == 1100
  expect statements[1].termination_rights.map(right => right.status) == [:arisen]
}

test "with no tickets, a statement starts at the first credit, or else at the review" {
  var case = outages_in("UTC", "03-31 00:00", [])
  expect service_in(recalculate(case)[0]) == ["2026-03 0 0"]

  case.issued_credits = [credit(3, 5), credit(1, 7)]
  expect recalculate(case)[0].months.map(month => month.settlement.kept_cents) == [7, 0, 5]
}

test "a merged incident is open while any of its tickets is" {
  var case = outages_in("UTC", "03-02 12:00", [
    ticket("Fixed", "03-02 09:00", [("03-02 10:00", :resolved)]),
    ticket("Active", "03-02 09:00"),
    ticket("Waiting", "03-02 09:00", [("03-02 10:00", :waiting_on_customer)]),
    ticket("Also fixed", "03-02 09:00", [("03-02 11:00", :resolved)]),
  ])
  (other, is_open) = each(("Active", true), ("Waiting", true), ("Also fixed", false))
  case.findings = [merge(["Fixed", other], "severe")]
  merged = recalculate(case)[0].incidents_after[0]
  expect merged.tickets == ["Fixed", other] and merged.is_open == is_open
}

fn changed(change: fn(edit Case)) -> List<Statement> {
  var case = first_quarter([])
  change(edit case)
  recalculate(case)
}

test "records that don't fit their contracts are refused" {
  expect changed(case => case.contracts.clear()) fails ContractError { problem: :not_listed, .. }
  expect changed(case => case.findings.push(transfer("A", "globex"))) fails ContractError {
    contract: "globex",
    problem: :not_listed,
  }

  expect changed(case => case.issued_credits.push(credit(1, 5, "globex"))) fails ContractError {
    contract: "globex",
    problem: :not_listed,
  }

  expect changed(case => case.contracts.push(acme())) fails ContractError {
    problem: :listed_twice,
    ..,
  }

  expect changed(case => case.contracts[0].time_zone = "Mars") fails ContractError {
    problem: :unknown_time_zone("Mars"),
    ..,
  }

  expect changed(case => case.contracts[0].business_hours = none) fails ContractError {
    problem: :no_business_hours,
    ..,
  }

  expect changed(case => case.issued_credits.push(credit(4, 5))) fails ContractError {
    problem: :credit_after_review(_),
    ..,
  }

  expect changed(case => case.as_of = Moment.from_seconds(300_000_000_000)) fails ContractError {
    problem: :year_out_of_range,
    ..,
  }

  expect changed(
    case => case.tickets[0].reported_at = Moment.from_seconds(-300_000_000_000)
  ) fails ContractError { problem: :year_out_of_range, .. }
  expect changed(case => case.issued_credits.push(credit(1, Int.max_value()))) fails ContractError {
    problem: :amounts_too_large,
    ..,
  }
}

test "the earliest Moment is refused as out of range, though its minute began before it" {
  earliest = Moment.from_seconds(-576_460_752_303)
  expect changed(case => case.tickets[0].reported_at = earliest) fails ContractError {
    problem: :year_out_of_range,
    ..,
  }
}

test "a contract whose clocks all run around the clock needs no business hours" {
  var case = outages_in("UTC", "03-02 10:00", [ticket("A", "03-02 09:00")])
  case.contracts[0].business_hours = none
  case.contracts[0].severities.retain((name, _) => name == "severe")
  expect recalculate(case)[0].additional_cents == 1100
}

test "the first and last months that are allowed can be reviewed" {
  month = each("0001-01", "9998-12")
  var case = outages_in("America/New_York", "01-01 00:00", [ticket("A", "01-01 00:00")])
  case.as_of = time.parse("{month}-15T12:00:00Z") else panic("a test's time is valid")
  case.tickets[0].reported_at = case.as_of - 1h
  expect service_in(recalculate(case)[0]) == ["{month} 60 1"]
}

test "a case has to say what was issued, even if that's nothing" {
  fields = `"as_of": "2026-01-01T00:00:00Z", "contracts": [], "tickets": [], "findings": []`
  expect json.decode_strict<Case>(`{"issued_credits": [], ` + fields + `}`) succeeds
  expect json.decode_strict<Case>(`{` + fields + `}`) fails json.Error { .. }
}
