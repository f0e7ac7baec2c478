#!/bin/sh
# Adds the library to a new project, as a user would, and calls it from there.
set -eu

library=$PWD
scratch=$(mktemp -d)
trap 'rm -rf "$scratch"' EXIT

stet new "$scratch/billing" tool empty
cd "$scratch/billing"
stet add "$library" vendor/recredit
cp "$library/examples/database-outage.json" src/case.json

cat > src/main.stet <<'END'
import json
import vendor/recredit {
  Case, ContractError, CorrectedPeriod, DisregardResponse, Event, FindingError, Merge, TicketError,
  recalculate,
}

const case_json: [u8] = embed "case.json"

fn main() {
  var case = json.decode_strict<Case>(case_json)
  statement = recalculate(case)[0]
  Console.print("{statement.additional_cents} {statement.termination_rights[0].status.name}")
  Console.print(statement.changed_tickets.join(" "))

  var overpaid = copy case
  overpaid.issued_credits[0].cents += 7
  for row in recalculate(overpaid)[0].months {
    if row.unexplained_cents() > 0 { Console.print("{row.month} {row.unexplained_cents()}") }
  }

  var mistyped = copy case
  mistyped.findings = [:merge(Merge { tickets: ["T-202", "T-202"], severity: "severe" })]
  _ = recalculate(mistyped) catch FindingError(:named_twice(id)) { Console.print("refused {id}") }

  var tied = copy case
  tied.tickets[0].events.push(Event { at: case.as_of, type: :resolved })
  tied.tickets[0].events.push(Event { at: case.as_of, type: :reopened })
  _ = recalculate(tied) catch TicketError(:unclear_order(id, _)) { Console.print("refused {id}") }

  var corrected = copy case
  from = case.tickets[0].reported_at
  corrected.findings = [
    :vendor_time(CorrectedPeriod { ticket: "T-100", from, until: from + 2h }),
    :customer_time(CorrectedPeriod { ticket: "T-100", from, until: from + 5m }),
  ]
  incident = recalculate(corrected)[0].incidents_after[0]
  Console.print("{incident.added_minutes} {incident.removed_minutes}")

  corrected.findings = [:disregard_response(DisregardResponse { ticket: "T-100", at: from })]
  _ = recalculate(corrected) catch FindingError(:no_such_response(id, _)) {
    Console.print("refused {id}")
  }

  case.contracts[0].time_zone = "EST"
  _ = recalculate(case) catch ContractError { problem: :unclear_time_zone(name), .. } {
    Console.print("refused {name}")
  }

  case.contracts.clear()
  _ = recalculate(case) catch ContractError(e) { Console.print("refused {e.contract}") }
}
END

stet run > printed
diff - printed <<'END'
400000 arisen
T-201 T-202 T-203
2026-01 7
refused T-202
refused T-100
30 5
refused T-100
refused EST
refused acme
END
