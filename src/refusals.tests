// Which mistake a case is refused for, when it has several. Each test changes the example.
import ./example_case { example, february_outage }
import ./outcomes { refusal }
import ./samples { at, credit, merge, regrade, vendor_time }

const unknown_ticket = "a finding names ticket T-999, which isn't listed"

test "a repeated ticket is refused first, and then earlier findings, events and findings" {
  var case = example([regrade("T-999", "severe")])
  case.tickets[0].events[0].type = :resumed
  expect refusal(case)
    == "ticket T-100: resumed at 2026-01-20T15:10:00.000Z can't happen while it's active"

  swap(edit case.earlier_findings, edit case.findings)
  expect refusal(case) == unknown_ticket

  case.tickets.push(case.tickets[4])
  expect refusal(case) == "ticket T-300 is listed twice"
}

test "an unlisted contract is refused first, and then a time zone and a late credit" {
  var case = example([february_outage()])
  case.issued_credits.push(credit(5, 100))
  expect refusal(case) == "contract acme: a credit was issued for 2026-05, which is after as_of"

  case.contracts[0].time_zone = "EST"
  expect refusal(case)
    == "contract acme: the time zone EST isn't accepted: give a place such as America/New_York"

  case.tickets[0].contract = "beta"
  expect refusal(case)
    == "contract beta: a ticket, a finding or a credit names it, but it isn't listed"
}

test "a period is refused for its ticket first, and then for being empty and for ending late" {
  until = at("05-01 00:00")
  expect refusal(example([vendor_time("T-100", at("01-01 00:00"), until)]))
    == "a period on ticket T-100 runs until 2026-05-01T00:00:00.000Z, which is after as_of"
  expect refusal(example([vendor_time("T-100", at("06-01 00:00"), until)]))
    == "a period on ticket T-100 is empty: "
      + "until 2026-05-01T00:00:00.000Z isn't in a later minute than from 2026-06-01T00:00:00.000Z"
  expect refusal(example([vendor_time("T-999", at("06-01 00:00"), until)])) == unknown_ticket
}

fn merge_refusal(ids: [Text]) -> Text? {
  var case = example([merge(ids, "severe")])
  case.tickets[2].cause = :customer
  refusal(case)
}

test "a merge is refused for a repeated id first, and then for its first ticket that doesn't fit" {
  expect merge_refusal(["T-201", "T-202", "T-999"])
    == "the merge of T-201 and T-202 needs a cause, since theirs differ"
  expect merge_refusal(["T-201", "T-999", "T-202"]) == unknown_ticket
  expect merge_refusal(["T-201", "T-999", "T-201"]) == "a merge names ticket T-201 twice"
}
