// The owner's worked cases for the incidents that a review changed. Each changes the example.
import recredit { Contract, Statement, recalculate }
import ../example_case { example, february_outage }
import ../samples { transfer }
import ./summary { summarize }

// The summary's Was and Now rows, with one space between their words.
fn incident_rows(statement: Statement) -> List<Text> {
  text = summarize(statement)
  rows = text.lines().filter(line => line.starts_with("Was ") or line.starts_with("Now "))
  rows.map(row => row.words().list().join(" "))
}

test "a merge names each of its tickets once, and a review that finds nothing names none" {
  expect recalculate(example([february_outage()]))[0].changed_tickets == ["T-201", "T-202", "T-203"]
  expect recalculate(example([]))[0].changed_tickets.is_empty()
}

test "a ticket that moves to another contract is named on both statements" {
  var case = example([transfer("T-100", "beta"), february_outage()])
  contract = case.contracts[0]
  case.contracts = ["acme", "beta", "gamma"].map(id => Contract { ..contract, id })
  statements = recalculate(case)
  expect statements.map(statement => statement.changed_tickets.join(" "))
    == ["T-100 T-201 T-202 T-203", "T-100", ""]
  expect statements.map(statement => incident_rows(statement).size) == [5, 1, 0]

  text = statements.map(summarize).join("\n")
  expect not text.contains("runs at other times") and not text.contains("Check the case")
}
