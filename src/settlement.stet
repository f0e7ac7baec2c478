// Sets what a month is due against what was already issued for it.
import ./contracts { Cents, Contract }

pub data Settlement {
  issued_cents: Cents,
  additional_cents: Cents = 0,
  clawback_cents: Cents = 0,
  kept_cents: Cents = 0,  // Issued beyond what's due, and not recoverable.
}

// What the customer holds for the month once the settlement is carried out.
pub spec fn Settlement.held_cents(self) -> Int {
  @issued_cents + @additional_cents - @clawback_cents
}

pub spec fn Settlement.is_fair(self, contract: Contract, due_cents: Int) -> Bool {
  @held_cents() == due_cents + @kept_cents
    and @additional_cents == max(due_cents - @issued_cents, 0)
    and if contract.allows_clawback { @kept_cents == 0 } else { @clawback_cents == 0 }
}

pub fn settle(contract: Contract, issued_cents: Cents, due_cents: Cents) -> Settlement {
  claim result.issued_cents == issued_cents and result.is_fair(contract, due_cents)

  if due_cents >= issued_cents {
    Settlement { issued_cents, additional_cents: due_cents - issued_cents }
  } else if contract.allows_clawback {
    Settlement { issued_cents, clawback_cents: issued_cents - due_cents }
  } else {
    Settlement { issued_cents, kept_cents: issued_cents - due_cents }
  }
}

// Once a settlement is carried out, settling the month again moves no money.
pub proof fn settles_once(contract: Contract, issued: Cents, due: Cents, held: Cents) {
  require held == settle(contract, issued, due).held_cents()
  claim settle(contract, held, due).additional_cents == 0
  claim settle(contract, held, due).clawback_cents == 0
}
