// A contract's balance, in the owner's worked cases and in drawn ones. Each changes the example.
import ./contracts { Contract, ContractError }
import ./example_case { example, february_outage, minor_january }
import ./review { Case, IssuedCredit, recalculate }
import ./samples { credit, month, regrade, transfer }
import ./settlement { Settlement }

fn balances(case: Case) -> List<Int> { recalculate(case).map(statement => statement.balance_cents) }

data Totals { added: Int = 0, taken_back: Int = 0, balance: Int }

fn totals(case: Case) -> Totals {
  statement = recalculate(case)[0]
  Totals {
    added: statement.additional_cents,
    taken_back: statement.clawback_cents,
    balance: statement.balance_cents,
  }
}

test "a shortfall gives a positive balance" {
  expect totals(example([february_outage()])) == Totals { added: 400_000, balance: 400_000 }
}

test "a clawback gives a negative balance" {
  expect totals(example([minor_january()], allows_clawback: true))
    == Totals { taken_back: 100_000, balance: -100_000 }
}

test "the balance sets a clawback against other months' shortfalls" {
  case = example([minor_january(), february_outage()], allows_clawback: true)
  expect recalculate(case)[0].months.map(row => row.after.due_cents) == [0, 275_000, 55_000, 0]
  expect totals(case) == Totals { added: 325_000, taken_back: 100_000, balance: 225_000 }
}

test "an earlier review that was settled leaves no balance" {
  var case = example([], allows_clawback: true)
  case.earlier_findings = [minor_january(), february_outage()]
  case.issued_credits = [credit(2, 275_000), credit(3, 55_000)]
  expect totals(case) == Totals { balance: 0 }
}

test "a credit that was recorded for the wrong month cancels out" {
  var case = example([], allows_clawback: true)
  case.issued_credits[0].month = month(2)
  expect totals(case) == Totals { added: 100_000, taken_back: 100_000, balance: 0 }
}

test "the balance counts one cent, in a month that no finding touched" {
  var short = example([])
  short.issued_credits[0].cents = 99_999
  expect totals(short) == Totals { added: 1, balance: 1 }

  var over = example([], allows_clawback: true)
  over.issued_credits[0].cents = 100_001
  expect totals(over) == Totals { taken_back: 1, balance: -1 }
}

test "each contract has its own balance" {
  var case = example([transfer("T-100", "beta")], allows_clawback: true)
  contract = case.contracts[0]
  case.contracts = ["acme", "beta", "gamma"].map(id => Contract { ..contract, id })
  expect balances(case) == [-100_000, 100_000, 0]
}

test "a credit that the customer keeps isn't invoiced, or set against a shortfall" {
  expect totals(example([minor_january()])) == Totals { balance: 0 }
  expect totals(example([minor_january(), february_outage()]))
    == Totals { added: 325_000, balance: 325_000 }
}

test "the largest amounts have a balance" {
  most = Int.max_value()
  var case = example([])
  case.issued_credits = [credit(2, most), credit(4, most)]
  expect totals(case) == Totals { added: 105_000, balance: 105_000 }

  case.contracts[0].allows_clawback = true
  expect totals(case) fails ContractError { problem: :amounts_too_large, .. }

  case.issued_credits = [credit(2, most)]
  expect totals(case) == Totals { added: 105_000, taken_back: most, balance: 105_000 - most }
}

type Party = acme | beta
type Slot = Int where 0 <= it <= 4
type Severity = minor | severe
type Revision = regrade(Slot, Severity) | transfer(Slot, Party)
type MonthNumber = Int where 1 <= it <= 4
type Amount = Int where 0 <= it <= 400_000  // This falls on both sides of the cap.

data Payment { party: Party, month: MonthNumber, cents: Amount }

data Draft {
  allows_clawback: [Bool; 2],
  is_merged: Bool,
  revisions: List<Revision>,
  payments: List<Payment>,
}

fn recorded(payment: Payment) -> IssuedCredit {
  IssuedCredit { contract: payment.party.name, month: month(payment.month), cents: payment.cents }
}

fn drafted(draft: Draft) -> Case {
  var case = example([])
  terms = case.contracts[0]
  case.contracts = Party.all.map(party => Contract {
    ..terms,
    id: party.name,
    allows_clawback: draft.allows_clawback[Int(party)],
  })

  case.issued_credits = draft.payments.map(recorded)
  if draft.is_merged { case.findings.push(february_outage()) }
  for revision in draft.revisions {
    case.findings.push(match revision {
      :regrade(slot, severity) => regrade(case.tickets[slot].id, severity.name)
      :transfer(slot, party) => transfer(case.tickets[slot].id, party.name)
    })
  }

  case
}

test "a credit never changes another contract's balance" (draft: Draft, extra: Payment) {
  var case = drafted(draft)
  other = 1 - Int(extra.party)
  without = balances(case)[other]
  case.issued_credits.push(recorded(extra))
  expect balances(case)[other] == without
}

test "once the settlements are recorded, the same findings leave no balance" (draft: Draft) {
  var case = drafted(draft)
  case.issued_credits = recalculate(case).flat_map(statement => statement.months.map(row => {
    Settlement { issued_cents, additional_cents, clawback_cents, .. } = row.settlement
    cents = issued_cents + additional_cents - clawback_cents
    IssuedCredit { contract: statement.contract, month: row.month, cents }
  }))

  expect balances(case) == [0, 0]

  // Leaving out a credit that was wholly taken back can make a statement start later.
  case.issued_credits.retain(issued => issued.cents > 0)
  expect balances(case) == [0, 0]
  expect balances(Case { ..case, earlier_findings: case.findings, findings: [] }) == [0, 0]
}
