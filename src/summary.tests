import ./contracts { OutageLimit, Window }
import ./review { Case, IssuedCredit, recalculate }
import ./samples { acme, at, blame, ticket }

test "each kind of right is put in words" {
  month = samples.month(3)
  window = Condition.bad_months_within(Window { count: 2, months: 6 })
  expect describe_right(Right { month, condition: window, status: :already_held })
    == "Right to terminate already held: 2 bad months in 6, as of 2026-03"
  outage = Condition.monthly_outage(OutageLimit { over_minutes: 480 })
  expect describe_right(Right { month, condition: outage, status: :withdrawn })
    == "Right to terminate withdrawn: over 480 minutes of outage in a month, as of 2026-03"
}

test "a clawback, for an open ticket that turned out to be the customer's doing" {
  case = Case {
    as_of: at("03-02 15:00"),
    contracts: [contracts.Contract { ..acme(), allows_clawback: true }],
    tickets: [ticket("A", "03-02 09:00")],
    issued_credits: [IssuedCredit { contract: "acme", month: samples.month(3), cents: 10 }],
    findings: [blame("A", :customer)],
  }

  text = summarize(recalculate(case)[0])
  expect text.contains("Taken back: 0.10\nNo right to terminate\n")
  expect text.contains("customer, excused") and text.contains("360 of 960, open")
}
