import recredit { Case, Contract, Finding, OutageLimit, Run, Window, recalculate }
import ../samples {
  acme, at, blame, credit, customer_time, merge, severe, ticket, transfer, vendor_time,
}
import ./rows { row_ends }

test "each kind of right is put in words" {
  month = samples.month(3)
  window = Condition.bad_months_within(Window { count: 2, months: 6 })
  expect describe_right(Right { month, condition: window, status: :already_held })
    == "Right to terminate already held: 2 bad months in 6, as of 2026-03"
  outage = Condition.monthly_outage(OutageLimit { over_minutes: 480 })
  expect describe_right(Right { month, condition: outage, status: :withdrawn })
    == "Right to terminate withdrawn: over 480 minutes of outage in a month, as of 2026-03"
}

test "a balance says who pays, and has no sign" {
  expect describe_balance(225_000) == "credit the customer 2,250.00"
  expect describe_balance(1) == "credit the customer 0.01"
  expect describe_balance(0) == "nothing to settle"
  expect describe_balance(-1) == "invoice the customer 0.01"
  expect describe_balance(-100_000) == "invoice the customer 1,000.00"
  expect describe_balance(-Int.max_value()) == "invoice the customer 92,233,720,368,547,758.07"
}

test "a clawback, for an open ticket that turned out to be the customer's doing" {
  case = Case {
    as_of: at("03-02 15:00"),
    contracts: [Contract { ..acme(), allows_clawback: true }],
    tickets: [ticket("A", "03-02 09:00")],
    issued_credits: [credit(3, 10)],
    findings: [blame("A", :customer)],
  }

  text = summarize(recalculate(case)[0])
  expect text.contains(
    "Taken back: 0.10\nBalance: invoice the customer 0.10\nNo right to terminate\n"
  )
  expect text.contains("customer, excused") and text.contains("360 of 960, open")
}

// An outage that ran from January into March moves from acme, which had been paid for January.
fn moved_outage() -> List<Text> {
  contract = Contract {
    ..acme(),
    monthly_cap_cents: 2400,
    termination: [:bad_months_in_a_row(Run { count: 2 })],
  }

  recalculate(Case {
    as_of: at("03-31 00:00"),
    contracts: [contract, Contract { ..contract, id: "globex" }],
    tickets: [severe("A", "01-31 00:00", [("03-02 00:00", :resolved)])],
    issued_credits: [credit(1, 2300)],
    findings: [transfer("A", "globex")],
  }).map(summarize)
}

test "a contract that loses an incident is shown each right that it loses, and what it keeps" {
  expect moved_outage()[0] == """
    Contract acme
    Additional credit: 0.00
    Taken back: 0.00
    Balance: nothing to settle
    Right to terminate withdrawn: 2 bad months in a row, as of 2026-02
    Right to terminate withdrawn: 2 bad months in a row, as of 2026-03

    Month    Outage min  Bad run       Penalty   Due  Issued   Add  Take back   Kept
    2026-01   1440 -> 0   1 -> 0          0.00  0.00   23.00  0.00       0.00  23.00
    2026-02  40320 -> 0   2 -> 0  4.00 -> 0.00  0.00    0.00  0.00       0.00   0.00
    2026-03   1440 -> 0   3 -> 0  4.00 -> 0.00  0.00    0.00  0.00       0.00   0.00

         Start (UTC)       Severity  Cause   Response min         Repair min            Tickets
    Was  2026-01-31 00:00  severe    vendor  43200 of 15, missed  43200 of 240, missed  A

    """
}

test "a contract that only gains an incident is shown it" {
  expect moved_outage()[1].contains("\nNow  2026-01-31 00:00  severe")
}

test "a contract's id can't add a line to the summary" {
  contract = Contract { ..acme(), id: "acme\nTaken back: 9.00" }
  case = Case {
    as_of: at("03-02 15:00"),
    contracts: [contract],
    tickets: [],
    issued_credits: [],
    findings: [],
  }

  expect not summarize(recalculate(case)[0]).contains("\nTaken back: 9.00")
}

fn three_short_tickets(earlier_findings: [Finding], findings: [Finding]) -> Statement {
  tickets = [
    ticket("A", "02-10 10:00", [("02-10 10:10", :resolved)]),
    ticket("B", "02-10 15:00", [("02-10 15:05", :responded), ("02-10 15:10", :resolved)]),
    ticket("C", "02-10 20:00", [("02-10 20:10", :resolved)]),
  ]
  case = Case {
    as_of: at("04-06 13:00"),
    contracts: [acme()],
    tickets,
    issued_credits: [],
    earlier_findings,
    findings,
  }

  recalculate(case)[0]
}

test "an incident's row says what rests on a review's word" {
  found = [merge(["A", "B", "C"], "severe"), vendor_time("C", at("02-10 10:10"), at("02-10 20:00"))]
  expect row_ends(three_short_tickets([], found))
    == ["Was A", "Was B", "Was C", "Now A, B, C (580 min added, 0 removed)"]

  wait = customer_time("A", at("02-10 10:00"), at("02-10 10:03"))
  expect row_ends(three_short_tickets([], [wait])) == ["Was A", "Now A (0 min added, 3 removed)"]
  expect row_ends(three_short_tickets(found, [wait]))
    == ["Was A, B, C (580 min added, 0 removed)", "Now A, B, C (580 min added, 3 removed)"]
}
