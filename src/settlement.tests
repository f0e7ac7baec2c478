import ./samples { acme }

test "a shortfall is paid" {
  contract = Contract { ..acme(), allows_clawback: each(false, true) }
  expect settle(contract, 100, 250) == Settlement { issued_cents: 100, additional_cents: 150 }
  expect settle(contract, 250, 250) == Settlement { issued_cents: 250 }
}

test "an overpayment is kept unless the contract says otherwise, even one above the cap" {
  expect settle(acme(), 5000, 3000) == Settlement { issued_cents: 5000, kept_cents: 2000 }
  expect settle(Contract { ..acme(), allows_clawback: true }, 5000, 3000)
    == Settlement { issued_cents: 5000, clawback_cents: 2000 }
}
