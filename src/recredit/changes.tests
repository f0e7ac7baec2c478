// The owner's worked cases for the incidents that a review changed. Each changes the example.
import recredit { Contract, ServiceLevel, Statement, recalculate }
import ../example_case { example, february_outage }
import ../outcomes { refusal }
import ../samples { at, customer_time, regrade, ticket, transfer, vendor_time }
import ./rows { incident_rows, row_ends }
import ./summary { summarize }

test "a merge names each of its tickets once, and a review that finds nothing names none" {
  expect recalculate(example([february_outage()]))[0].changed_tickets == ["T-201", "T-202", "T-203"]
  expect recalculate(example([]))[0].changed_tickets.is_empty()
}

test "a ticket that moves to another contract is named on both statements" {
  var case = example([transfer("T-100", "beta"), february_outage()])
  contract = case.contracts[0]
  case.contracts = ["acme", "beta", "gamma"].map(id => Contract { ..contract, id })
  statements = recalculate(case)
  expect statements.map(statement => statement.changed_tickets.join(" "))
    == ["T-100 T-201 T-202 T-203", "T-100", ""]
  expect statements.map(statement => incident_rows(statement).size) == [5, 1, 0]

  text = statements.map(summarize).join("\n")
  expect not text.contains("runs at other times") and not text.contains("Check the case")
}

// An earlier review added an hour to T-100 on January 21, and this one moves it to another day.
fn hour_moved_to(day: Str) -> Statement {
  (from, until) = (at("01-21 10:00"), at("01-21 11:00"))
  var case = example([
    customer_time("T-100", from, until),
    vendor_time("T-100", at("{day} 10:00"), at("{day} 11:00")),
  ])
  case.earlier_findings = [vendor_time("T-100", from, until)]
  recalculate(case)[0]
}

test "an incident that only runs at other times is listed, and its row says so" {
  statement = hour_moved_to(each("02-21", "01-22"))
  row = "2026-01-20 15:00 severe vendor 10 of 30 150 of 240 T-100 (60 min added, 0 removed)"
  expect incident_rows(statement) == ["Was {row}", "Now {row} (runs at other times)"]
  expect statement.changed_tickets == ["T-100"]
}

test "moving an hour changes what's due only if it goes to another month" {
  february = hour_moved_to("02-21")
  expect february.balance_cents == 250_000
  expect february.termination_rights.map(right => right.status) == [:arisen]

  january = hour_moved_to("01-22")
  expect january.balance_cents == 0 and january.months.all(month => month.before == month.after)
}

test "an hour that's put back where it was changes nothing" {
  statement = hour_moved_to("01-21")
  expect statement.changed_tickets.is_empty() and not summarize(statement).contains("Tickets")
}

test "customer time over a ticket that ran for no whole minute changes nothing" {
  var case = example([customer_time("A", at("02-10 10:00"), at("02-10 11:00"))])
  case.tickets.push(ticket("A", "02-10 10:00", [("02-10 10:00", :waiting_on_customer)]))
  expect recalculate(case)[0].changed_tickets.is_empty()
}

test "a regrade that's undone changes nothing" {
  statement = recalculate(example([regrade("T-100", "minor"), regrade("T-100", "severe")]))[0]
  expect statement.balance_cents == 0
  expect statement.changed_tickets.is_empty() and not summarize(statement).contains("Tickets")
}

test "an incident runs at other times even if none of them is in its business hours" {
  (from, until) = (at("03-14 10:00"), at("03-14 11:00"))
  var case = example([
    customer_time("T-300", from, until),
    vendor_time("T-300", at("03-15 10:00"), at("03-15 11:00")),
  ])
  case.earlier_findings = [vendor_time("T-300", from, until)]
  statement = recalculate(case)[0]
  row =
    "2026-03-10 13:00 minor vendor 300 of 240, missed 540 of 1440 T-300 (60 min added, 0 removed)"
  expect incident_rows(statement) == ["Was {row}", "Now {row} (runs at other times)"]
  expect statement.balance_cents == 0 and statement.changed_tickets == ["T-300"]
}

test "rows are in order of their starts, and a row's tickets are in the case's order" {
  var case = example([february_outage()])
  as_listed = recalculate(case)[0]
  case.tickets.reverse()
  var statement = copy recalculate(case)[0]
  expect row_ends(statement) == ["Was T-201", "Was T-202", "Was T-203", "Now T-203, T-202, T-201"]
  expect statement.changed_tickets == ["T-201", "T-202", "T-203"]

  statement.incidents_after[1].tickets.reverse()
  expect statement == as_listed
}

test "a placeholder severity has to be in the contract, and its row has no targets" {
  var case = example([february_outage()])
  case.tickets[1].severity = "untriaged"
  expect refusal(case) == "contract acme: it has no severity untriaged, for ticket T-201"

  case.contracts[0].severities["untriaged"] = ServiceLevel {}
  statement = recalculate(case)[0]
  expect statement.balance_cents == 400_000
  expect incident_rows(statement)[0] == "Was 2026-02-13 21:00 untriaged vendor 50 240 T-201"
}
