// The owner's worked cases, under the example's contract.
import json
import time
import ./incidents { Finding }
import ./review { Case, IssuedCredit, recalculate }
import ./samples { merge, month }
import ./tickets { Event, EventType, Ticket }

const example_json: [u8] = embed "../examples/database-outage.json"

// Reads a time in UTC on February 10, such as "15:20" or "15:20:10".
fn at(when: Str) -> Moment {
  seconds = if when.count(":") == 1 { ":00" } else { "" }
  time.parse("2026-02-10T{when}{seconds}Z") else panic("a test's time is valid")
}

fn severe(id: Str, reported: Str, events: [(Str, EventType)]) -> Ticket {
  Ticket {
    id,
    contract: "acme",
    severity: "severe",
    reported_at: at(reported),
    events: events.map(event => Event { at: at(event.0), type: event.1 }),
  }
}

// Clawback is allowed, and nothing was issued or found.
fn case_of(listed: [Ticket]) -> Case {
  var case = json.decode_strict<Case>(example_json)
  case.contracts[0].allows_clawback = true
  Case { ..case, tickets: listed, issued_credits: [], findings: [] }
}

fn merged(a: Ticket, b: Ticket) -> Case {
  Case { ..case_of([a, b]), findings: [merge([a.id, b.id], "severe")] }
}

// The clocks of a case's one incident, and the cents that change hands.
data Outcome {
  response: Int,
  is_late: Bool = false,
  repair: Int,
  added: Int = 0,
  taken_back: Int = 0,
}

fn outcome(case: Case) -> Outcome {
  statement = recalculate(case)[0]
  incident = statement.incidents_after[0]
  expect statement.incidents_after.size == 1 and not incident.is_open
  Outcome {
    response: incident.response.minutes,
    is_late: incident.response.is_missed,
    repair: incident.repair.minutes,
    added: statement.additional_cents,
    taken_back: statement.clawback_cents,
  }
}

// A waited three hours for a response, which was paid for. B is its duplicate.
fn late_response(duplicate_events: [(Str, EventType)]) -> Case {
  var case = merged(
    severe("A", "15:00", [("18:00", :responded), ("18:30", :resolved)]),
    severe("B", "15:05", duplicate_events),
  )
  case.issued_credits = [IssuedCredit { contract: "acme", month: month(2), cents: 125_000 }]
  case
}

test "a duplicate that's closed without a word doesn't erase a late response" {
  expect outcome(late_response([("15:06", :resolved)]))
    == Outcome { response: 180, is_late: true, repair: 210 }
}

test "nor does a duplicate that an earlier review merged" {
  case = late_response([("15:06", :resolved)])
  statement = recalculate(Case { ..case, earlier_findings: case.findings, findings: [] })[0]
  expect statement.incidents_before.map(incident => incident.response.minutes) == [180]
}

test "a response on a duplicate answers the whole incident" {
  expect outcome(late_response([("15:06", :resolved), ("15:06", :responded)]))
    == Outcome { response: 6, repair: 210, taken_back: 25_000 }
}

test "resolving all the tickets is a response, even if one is later reopened" {
  a = severe("A", "15:00", [("15:20", :resolved)])
  b = severe("B", "15:05", [
    ("15:20", :resolved),
    ("16:00", :reopened),
    ("17:00", :responded),
    ("17:10", :resolved),
  ])
  expect outcome(merged(a, b)) == Outcome { response: 20, repair: 90, added: 100_000 }
}

test "a resolution is judged by the tickets that are open at the end of its minute" {
  (reported, expected) = each(
    ("15:20:50", Outcome { response: 60, is_late: true, repair: 70, added: 125_000 }),
    ("15:21", Outcome { response: 20, repair: 69, added: 100_000 }),
  )
  a = severe("A", "15:00", [("15:20:10", :resolved)])
  b = severe("B", reported, [("16:00", :responded), ("16:10", :resolved)])
  expect outcome(merged(a, b)) == expected
}

test "closing a duplicate isn't a response while the other ticket waits on the customer" {
  a = severe("A", "15:00", [
    ("15:10", :waiting_on_customer),
    ("16:00", :resumed),
    ("16:30", :responded),
    ("16:40", :resolved),
  ])
  b = severe("B", "15:15", [("15:20", :resolved)])
  expect outcome(merged(a, b))
    == Outcome { response: 45, is_late: true, repair: 55, added: 125_000 }
}

test "a resolution counts even if its own ticket is reopened in the same minute" {
  a = severe("A", "15:00", [("15:20:10", :resolved), ("15:20:50", :reopened), ("15:40", :resolved)])
  b = severe("B", "15:05", [("15:06", :resolved)])
  expect outcome(each(case_of([a]), merged(a, b))) == Outcome { response: 20, repair: 40 }
}

fn refusal(case: Case) -> Text? {
  _ = recalculate(case) catch e { return "{e}" }
  none
}

const unclear_order = "ticket A: the order of its events at 2026-02-10T16:00:00.000Z is unclear: list events that have the same time oldest first"

test "a reopening and a resolution at the same time are refused if they're listed newest first" {
  a = severe("A", "15:00", [("16:00", :resolved), ("16:00", :reopened), ("15:20", :resolved)])
  expect refusal(case_of([a])) == unclear_order

  events = each(a.events.reversed(), a.events.filter(event => event.type is not :reopened))
  expect outcome(case_of([Ticket { ..a, events }])) == Outcome { response: 20, repair: 20 }
}

fn waited_twice(resumed: Str) -> Case {
  case_of([
    severe("A", "15:00", [
      ("17:00", :resolved),
      ("16:00", :waiting_on_customer),
      (resumed, :resumed),
      ("15:10", :waiting_on_customer),
    ]),
  ])
}

test "so are the end of one wait and the start of the next, unless they're a second apart" {
  expect refusal(waited_twice("16:00")) == unclear_order
  expect outcome(waited_twice("16:00:01"))
    == Outcome { response: 70, is_late: true, repair: 70, added: 125_000 }
}

fn disregard(id: Str, when: Str) -> Finding { samples.disregard(id, at(when)) }

fn Case.followed_by(self, findings: [Finding]) -> Case {
  Case { ..self, findings: @findings + findings }
}

fn automatic_replies() -> Case {
  merged(
    severe("A", "15:00", [("15:00:20", :responded), ("16:00", :responded), ("16:30", :resolved)]),
    severe("B", "15:00", [("15:00:40", :responded), ("15:30", :resolved)]),
  )
}

test "disregarding one ticket's response leaves another's in the same minute" {
  expect outcome(automatic_replies().followed_by([disregard("A", "15:00")]))
    == Outcome { response: 0, repair: 90, added: 100_000 }
}

test "with both automatic replies disregarded, once or twice, the next response counts" {
  findings = [disregard("A", "15:00")] + List.filled(each(1, 2), disregard("B", "15:00"))
  expect outcome(automatic_replies().followed_by(findings))
    == Outcome { response: 60, is_late: true, repair: 90, added: 125_000 }
}

test "all of a minute's responses are disregarded, but not its resolution" {
  (resolved, minutes) = each(("15:10:50", 10), ("15:20", 20))
  a = severe("A", "15:00", [
    ("15:10:05", :responded),
    ("15:10:40", :responded),
    (resolved, :resolved),
  ])
  expect outcome(case_of([a]).followed_by([disregard("A", "15:10:20")]))
    == Outcome { response: minutes, repair: minutes }
}

test "only a response that the named ticket has on record can be disregarded" {
  when = each("16:00", "15:01", "15:30")
  expect refusal(automatic_replies().followed_by([disregard("B", when)]))
    == "ticket B has no responded event to disregard in the minute of 2026-02-10T{when}:00.000Z"
  expect refusal(automatic_replies().followed_by([disregard("Z", when)]))
    == "a finding names ticket Z, which isn't listed"
}
