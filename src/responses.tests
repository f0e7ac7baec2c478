// Which response or resolution stops an incident's response clock.
import ./example_case { example_with, merged }
import ./findings { Finding }
import ./grouping { rebuild }
import ./outcomes { Outcome, outcome }
import ./review { Case, recalculate }
import ./samples { at, credit, merge, severe, ticket }
import ./spans { Minute, minute_of }
import ./tickets { EventType, Ticket }

fn answer_to(listed: [Ticket]) -> Minute? {
  ids = listed.map(subject => subject.id)
  findings: List<Finding> = if ids.size > 1 { [merge(ids, "severe")] } else { [] }
  rebuild(listed, findings, at("04-01 00:00"))[0].answered()
}

test "a lone ticket's answer is its first response or resolution, however they're listed" {
  (response, answer) = each(("03-02 10:00", "03-02 10:00"), ("03-02 13:00", "03-02 12:00"))
  lone = ticket("A", "03-02 09:00", [("03-02 12:00", :resolved), (response, :responded)])
  expect answer_to([lone]) == minute_of(at(answer))
  expect answer_to([ticket("A", "03-02 09:00", [("03-02 10:00", :waiting_on_customer)])]) is none
}

test "a ticket that's resolved and at once reopened is open, for another's resolution" {
  a = ticket("A", "03-02 09:00", [("03-02 10:00", :resolved), ("03-02 10:00", :reopened)])
  expect answer_to([a]) == minute_of(at("03-02 10:00"))
  expect answer_to([a, Ticket { ..a, id: "B" }]) is none
}

// A waited three hours for a response, which was paid for. B is its duplicate.
fn late_response(duplicate_events: [(Str, EventType)]) -> Case {
  var case = merged(
    severe("A", "02-10 15:00", [("02-10 18:00", :responded), ("02-10 18:30", :resolved)]),
    severe("B", "02-10 15:05", duplicate_events),
  )
  case.issued_credits = [credit(2, 125_000)]
  case
}

test "a duplicate that's closed without a word doesn't erase a late response" {
  expect outcome(late_response([("02-10 15:06", :resolved)]))
    == Outcome { response: 180, is_late: true, repair: 210 }
}

test "a closed duplicate that an earlier review merged doesn't erase a late response" {
  case = late_response([("02-10 15:06", :resolved)])
  statement = recalculate(Case { ..case, earlier_findings: case.findings, findings: [] })[0]
  expect statement.incidents_before.map(incident => incident.response.minutes) == [180]
}

test "a response on a duplicate answers the whole incident" {
  expect outcome(late_response([("02-10 15:06", :resolved), ("02-10 15:06", :responded)]))
    == Outcome { response: 6, repair: 210, taken_back: 25_000 }
}

test "resolving all the tickets is a response, even if one is later reopened" {
  a = severe("A", "02-10 15:00", [("02-10 15:20", :resolved)])
  b = severe("B", "02-10 15:05", [
    ("02-10 15:20", :resolved),
    ("02-10 16:00", :reopened),
    ("02-10 17:00", :responded),
    ("02-10 17:10", :resolved),
  ])
  expect outcome(merged(a, b)) == Outcome { response: 20, repair: 90, added: 100_000 }
}

test "a resolution is judged by the tickets that are open at the end of its minute" {
  (reported, expected) = each(
    ("02-10 15:20:50", Outcome { response: 60, is_late: true, repair: 70, added: 125_000 }),
    ("02-10 15:21", Outcome { response: 20, repair: 69, added: 100_000 }),
  )
  a = severe("A", "02-10 15:00", [("02-10 15:20:10", :resolved)])
  b = severe("B", reported, [("02-10 16:00", :responded), ("02-10 16:10", :resolved)])
  expect outcome(merged(a, b)) == expected
}

test "closing a duplicate isn't a response while the other ticket waits on the customer" {
  a = severe("A", "02-10 15:00", [
    ("02-10 15:10", :waiting_on_customer),
    ("02-10 16:00", :resumed),
    ("02-10 16:30", :responded),
    ("02-10 16:40", :resolved),
  ])
  b = severe("B", "02-10 15:15", [("02-10 15:20", :resolved)])
  expect outcome(merged(a, b))
    == Outcome { response: 45, is_late: true, repair: 55, added: 125_000 }
}

test "a resolution counts even if its own ticket is reopened in the same minute" {
  a = severe("A", "02-10 15:00", [
    ("02-10 15:20:10", :resolved),
    ("02-10 15:20:50", :reopened),
    ("02-10 15:40", :resolved),
  ])
  b = severe("B", "02-10 15:05", [("02-10 15:06", :resolved)])
  expect outcome(each(example_with([a]), merged(a, b))) == Outcome { response: 20, repair: 40 }
}
