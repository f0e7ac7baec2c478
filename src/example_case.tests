// The example case, and the changes to it that the owner's worked cases share.
import json
import ./findings { Finding }
import ./review { Case }
import ./samples { merge, regrade }
import ./tickets { Ticket }

const example_json: [u8] = embed "../examples/database-outage.json"

pub fn example(findings: [Finding], allows_clawback: Bool = false) -> Case {
  var case = json.decode_strict<Case>(example_json)
  case.contracts[0].allows_clawback = allows_clawback
  Case { ..case, findings }
}

// These tickets replace the example's. Clawback is allowed, and nothing was issued or found.
pub fn example_with(listed: [Ticket]) -> Case {
  Case { ..example([], allows_clawback: true), tickets: listed, issued_credits: [] }
}

pub fn merged(a: Ticket, b: Ticket) -> Case {
  Case { ..example_with([a, b]), findings: [merge([a.id, b.id], "severe")] }
}

pub fn february_outage() -> Finding { merge(["T-201", "T-202", "T-203"], "severe") }

pub fn minor_january() -> Finding { regrade("T-100", "minor") }
