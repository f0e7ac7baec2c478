// The example case, and the changes to it that the owner's worked cases share.
import json
import ./contracts { Cents }
import ./incidents { Finding }
import ./review { Case, IssuedCredit }
import ./samples { merge, month, regrade }

const example_json: [u8] = embed "../examples/database-outage.json"

pub fn example(findings: [Finding], allows_clawback: Bool = false) -> Case {
  var case = json.decode_strict<Case>(example_json)
  case.contracts[0].allows_clawback = allows_clawback
  Case { ..case, findings }
}

pub fn february_outage() -> Finding { merge(["T-201", "T-202", "T-203"], "severe") }

pub fn minor_january() -> Finding { regrade("T-100", "minor") }

pub fn credit(number: Int, cents: Cents) -> IssuedCredit {
  IssuedCredit { contract: "acme", month: month(number), cents }
}
