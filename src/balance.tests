// The owner's worked cases for a contract's balance, each of which changes the example.
import json
import ./contracts { Cents, Contract, ContractError }
import ./incidents { Finding }
import ./review { Case, IssuedCredit, recalculate }
import ./samples { merge, month, regrade, transfer }

const example_json: [u8] = embed "../examples/database-outage.json"

fn example(findings: [Finding], allows_clawback: Bool = false) -> Case {
  var case = json.decode_strict<Case>(example_json)
  case.contracts[0].allows_clawback = allows_clawback
  Case { ..case, findings }
}

fn february_outage() -> Finding { merge(["T-201", "T-202", "T-203"], "severe") }

fn minor_january() -> Finding { regrade("T-100", "minor") }

fn credit(number: Int, cents: Cents) -> IssuedCredit {
  IssuedCredit { contract: "acme", month: month(number), cents }
}

data Totals { added: Int = 0, taken_back: Int = 0, balance: Int }

fn totals(case: Case) -> Totals {
  statement = recalculate(case)[0]
  Totals {
    added: statement.additional_cents,
    taken_back: statement.clawback_cents,
    balance: statement.balance_cents,
  }
}

test "a shortfall gives a positive balance" {
  expect totals(example([february_outage()])) == Totals { added: 400_000, balance: 400_000 }
}

test "a clawback gives a negative balance" {
  expect totals(example([minor_january()], allows_clawback: true))
    == Totals { taken_back: 100_000, balance: -100_000 }
}

test "the balance sets a clawback against other months' shortfalls" {
  case = example([minor_january(), february_outage()], allows_clawback: true)
  expect recalculate(case)[0].months.map(row => row.after.due_cents) == [0, 275_000, 55_000, 0]
  expect totals(case) == Totals { added: 325_000, taken_back: 100_000, balance: 225_000 }
}

test "an earlier review that was settled leaves no balance" {
  var case = example([], allows_clawback: true)
  case.earlier_findings = [minor_january(), february_outage()]
  case.issued_credits = [credit(2, 275_000), credit(3, 55_000)]
  expect totals(case) == Totals { balance: 0 }
}

test "a credit that was recorded for the wrong month cancels out" {
  var case = example([], allows_clawback: true)
  case.issued_credits[0].month = month(2)
  expect totals(case) == Totals { added: 100_000, taken_back: 100_000, balance: 0 }
}

test "the balance counts one cent, in a month that no finding touched" {
  var short = example([])
  short.issued_credits[0].cents = 99_999
  expect totals(short) == Totals { added: 1, balance: 1 }

  var over = example([], allows_clawback: true)
  over.issued_credits[0].cents = 100_001
  expect totals(over) == Totals { taken_back: 1, balance: -1 }
}

test "each contract has its own balance" {
  var case = example([transfer("T-100", "beta")], allows_clawback: true)
  contract = case.contracts[0]
  case.contracts = ["acme", "beta", "gamma"].map(id => Contract { ..contract, id })
  expect recalculate(case).map(statement => statement.balance_cents) == [-100_000, 100_000, 0]
}

test "a credit that the customer keeps isn't invoiced, or set against a shortfall" {
  expect totals(example([minor_january()])) == Totals { balance: 0 }
  expect totals(example([minor_january(), february_outage()]))
    == Totals { added: 325_000, balance: 325_000 }
}

test "the largest amounts have a balance" {
  most = Int.max_value()
  var case = example([])
  case.issued_credits = [credit(2, most), credit(4, most)]
  expect totals(case) == Totals { added: 105_000, balance: 105_000 }

  case.contracts[0].allows_clawback = true
  expect totals(case) fails ContractError { problem: :amounts_too_large, .. }

  case.issued_credits = [credit(2, most)]
  expect totals(case) == Totals { added: 105_000, taken_back: most, balance: 105_000 - most }
}
