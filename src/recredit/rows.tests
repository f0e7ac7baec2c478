// Reads the Was and Now rows back from a statement's summary, for other tests.
import recredit { Statement }
import ./summary { summarize }

// Each row, with one space between its words.
pub fn incident_rows(statement: Statement) -> List<Text> {
  printed_rows(statement).map(row => row.words().list().join(" "))
}

// Each row's label and last column.
pub fn row_ends(statement: Statement) -> List<Text> {
  printed_rows(statement).map(row => row[..4] + (row.split_text("  ").last() else "").trim())
}

fn printed_rows(statement: Statement) -> List<Text> {
  text = summarize(statement)
  rows = text.lines().filter(line => line.starts_with("Was ") or line.starts_with("Now "))
  rows.map(row => copy row)
}
