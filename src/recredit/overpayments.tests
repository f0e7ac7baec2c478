// The owner's worked cases for the summary's check lines. Each changes the example.
import recredit { Case, recalculate }
import ../example_case { example, february_outage, minor_january }
import ../samples { credit }
import ./summary { summarize }

// The summary's fourth line, and the rest up to its first table.
fn top_lines(case: Case) -> List<Text> {
  text = summarize(recalculate(case)[0])
  text.cut_text("\n\n").0.lines()[3..].map(line => copy line)
}

test "a balance that was recorded as one credit is pointed out" {
  var case = example([february_outage()])
  case.issued_credits.push(credit(4, 400_000))
  expect recalculate(case)[0].changed_tickets == ["T-201", "T-202", "T-203"]
  expect top_lines(case) == [
    "Balance: credit the customer 4,000.00",
    "Check the case: 2026-04 is overpaid by 4,000.00 with or without this review",
    "New right to terminate: 3 bad months in a row, as of 2026-03",
  ]
}

test "the credits for an earlier review that was left out are pointed out, until it's put back" {
  var case = example([], allows_clawback: true)
  case.issued_credits += [credit(3, 100_000), credit(2, 300_000)]
  expect top_lines(case) == [
    "Balance: invoice the customer 4,000.00",
    "Check the case: 2026-02 is overpaid by 3,000.00 with or without this review",
    "Check the case: 2026-03 is overpaid by 1,000.00 with or without this review",
    "No right to terminate",
  ]

  expect recalculate(case)[0].changed_tickets.is_empty()

  expect top_lines(Case { ..case, findings: [february_outage()] }) == [
    "Balance: nothing to settle",
    "New right to terminate: 3 bad months in a row, as of 2026-03",
  ]
  expect top_lines(Case { ..case, earlier_findings: [february_outage()] }) == [
    "Balance: nothing to settle",
    "Right to terminate already held: 3 bad months in a row, as of 2026-03",
  ]
}

test "credits that are listed twice are pointed out" {
  var case = example([], allows_clawback: true)
  case.issued_credits = case.issued_credits + case.issued_credits
  expect top_lines(case) == [
    "Balance: invoice the customer 1,050.00",
    "Check the case: 2026-01 is overpaid by 1,000.00 with or without this review",
    "Check the case: 2026-03 is overpaid by 50.00 with or without this review",
    "No right to terminate",
  ]
}

test "an overpayment that the review explains isn't pointed out, but one cent more is" {
  var case = example([minor_january()], allows_clawback: true)
  expect top_lines(case) == ["Balance: invoice the customer 1,000.00", "No right to terminate"]

  case.issued_credits[0].cents = 100_001
  expect top_lines(case) == [
    "Balance: invoice the customer 1,000.01",
    "Check the case: 2026-01 is overpaid by 0.01 with or without this review",
    "No right to terminate",
  ]
}
