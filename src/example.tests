// The owner's worked cases, under the example's contract.
import json
import time
import ./incidents { Finding }
import ./review { Case, IssuedCredit, recalculate }
import ./samples { blame, merge, month, regrade }
import ./tickets { Event, EventType, Ticket }

const example_json: [u8] = embed "../examples/database-outage.json"

// Reads a time in UTC on February 10, such as "15:20" or "15:20:10", or else a full RFC 3339 one.
fn at(when: Str) -> Moment {
  if time.parse(when) is some(moment) { return moment }
  seconds = if when.count(":") == 1 { ":00" } else { "" }
  time.parse("2026-02-10T{when}{seconds}Z") else panic("a test's time is valid")
}

fn severe(id: Str, reported: Str, events: [(Str, EventType)]) -> Ticket {
  Ticket {
    id,
    contract: "acme",
    severity: "severe",
    reported_at: at(reported),
    events: events.map(event => Event { at: at(event.0), type: event.1 }),
  }
}

// Clawback is allowed, and nothing was issued or found.
fn case_of(listed: [Ticket]) -> Case {
  var case = json.decode_strict<Case>(example_json)
  case.contracts[0].allows_clawback = true
  Case { ..case, tickets: listed, issued_credits: [], findings: [] }
}

fn merged(a: Ticket, b: Ticket) -> Case {
  Case { ..case_of([a, b]), findings: [merge([a.id, b.id], "severe")] }
}

// The clocks of a case's one incident, and the cents that change hands.
data Outcome {
  response: Int,
  is_late: Bool = false,
  repair: Int,
  added: Int = 0,
  taken_back: Int = 0,
}

fn outcome(case: Case) -> Outcome {
  statement = recalculate(case)[0]
  incident = statement.incidents_after[0]
  expect statement.incidents_after.size == 1 and not incident.is_open
  Outcome {
    response: incident.response.minutes,
    is_late: incident.response.is_missed,
    repair: incident.repair.minutes,
    added: statement.additional_cents,
    taken_back: statement.clawback_cents,
  }
}

// A waited three hours for a response, which was paid for. B is its duplicate.
fn late_response(duplicate_events: [(Str, EventType)]) -> Case {
  var case = merged(
    severe("A", "15:00", [("18:00", :responded), ("18:30", :resolved)]),
    severe("B", "15:05", duplicate_events),
  )
  case.issued_credits = [IssuedCredit { contract: "acme", month: month(2), cents: 125_000 }]
  case
}

test "a duplicate that's closed without a word doesn't erase a late response" {
  expect outcome(late_response([("15:06", :resolved)]))
    == Outcome { response: 180, is_late: true, repair: 210 }
}

test "nor does a duplicate that an earlier review merged" {
  case = late_response([("15:06", :resolved)])
  statement = recalculate(Case { ..case, earlier_findings: case.findings, findings: [] })[0]
  expect statement.incidents_before.map(incident => incident.response.minutes) == [180]
}

test "a response on a duplicate answers the whole incident" {
  expect outcome(late_response([("15:06", :resolved), ("15:06", :responded)]))
    == Outcome { response: 6, repair: 210, taken_back: 25_000 }
}

test "resolving all the tickets is a response, even if one is later reopened" {
  a = severe("A", "15:00", [("15:20", :resolved)])
  b = severe("B", "15:05", [
    ("15:20", :resolved),
    ("16:00", :reopened),
    ("17:00", :responded),
    ("17:10", :resolved),
  ])
  expect outcome(merged(a, b)) == Outcome { response: 20, repair: 90, added: 100_000 }
}

test "a resolution is judged by the tickets that are open at the end of its minute" {
  (reported, expected) = each(
    ("15:20:50", Outcome { response: 60, is_late: true, repair: 70, added: 125_000 }),
    ("15:21", Outcome { response: 20, repair: 69, added: 100_000 }),
  )
  a = severe("A", "15:00", [("15:20:10", :resolved)])
  b = severe("B", reported, [("16:00", :responded), ("16:10", :resolved)])
  expect outcome(merged(a, b)) == expected
}

test "closing a duplicate isn't a response while the other ticket waits on the customer" {
  a = severe("A", "15:00", [
    ("15:10", :waiting_on_customer),
    ("16:00", :resumed),
    ("16:30", :responded),
    ("16:40", :resolved),
  ])
  b = severe("B", "15:15", [("15:20", :resolved)])
  expect outcome(merged(a, b))
    == Outcome { response: 45, is_late: true, repair: 55, added: 125_000 }
}

test "a resolution counts even if its own ticket is reopened in the same minute" {
  a = severe("A", "15:00", [("15:20:10", :resolved), ("15:20:50", :reopened), ("15:40", :resolved)])
  b = severe("B", "15:05", [("15:06", :resolved)])
  expect outcome(each(case_of([a]), merged(a, b))) == Outcome { response: 20, repair: 40 }
}

fn refusal(case: Case) -> Text? {
  _ = recalculate(case) catch e { return "{e}" }
  none
}

const unclear_order = "ticket A: the order of its events at 2026-02-10T16:00:00.000Z is unclear: list events that have the same time oldest first"

test "a reopening and a resolution at the same time are refused if they're listed newest first" {
  a = severe("A", "15:00", [("16:00", :resolved), ("16:00", :reopened), ("15:20", :resolved)])
  expect refusal(case_of([a])) == unclear_order

  events = each(a.events.reversed(), a.events.filter(event => event.type is not :reopened))
  expect outcome(case_of([Ticket { ..a, events }])) == Outcome { response: 20, repair: 20 }
}

fn waited_twice(resumed: Str) -> Case {
  case_of([
    severe("A", "15:00", [
      ("17:00", :resolved),
      ("16:00", :waiting_on_customer),
      (resumed, :resumed),
      ("15:10", :waiting_on_customer),
    ]),
  ])
}

test "so are the end of one wait and the start of the next, unless they're a second apart" {
  expect refusal(waited_twice("16:00")) == unclear_order
  expect outcome(waited_twice("16:00:01"))
    == Outcome { response: 70, is_late: true, repair: 70, added: 125_000 }
}

fn disregard(id: Str, when: Str) -> Finding { samples.disregard(id, at(when)) }

fn Case.followed_by(self, findings: [Finding]) -> Case {
  Case { ..self, findings: @findings + findings }
}

fn automatic_replies() -> Case {
  merged(
    severe("A", "15:00", [("15:00:20", :responded), ("16:00", :responded), ("16:30", :resolved)]),
    severe("B", "15:00", [("15:00:40", :responded), ("15:30", :resolved)]),
  )
}

test "disregarding one ticket's response leaves another's in the same minute" {
  expect outcome(automatic_replies().followed_by([disregard("A", "15:00")]))
    == Outcome { response: 0, repair: 90, added: 100_000 }
}

test "with both automatic replies disregarded, once or twice, the next response counts" {
  findings = [disregard("A", "15:00")] + List.filled(each(1, 2), disregard("B", "15:00"))
  expect outcome(automatic_replies().followed_by(findings))
    == Outcome { response: 60, is_late: true, repair: 90, added: 125_000 }
}

test "all of a minute's responses are disregarded, but not its resolution" {
  (resolved, minutes) = each(("15:10:50", 10), ("15:20", 20))
  a = severe("A", "15:00", [
    ("15:10:05", :responded),
    ("15:10:40", :responded),
    (resolved, :resolved),
  ])
  expect outcome(case_of([a]).followed_by([disregard("A", "15:10:20")]))
    == Outcome { response: minutes, repair: minutes }
}

test "only a response that the named ticket has on record can be disregarded" {
  when = each("16:00", "15:01", "15:30")
  expect refusal(automatic_replies().followed_by([disregard("B", when)]))
    == "ticket B has no responded event to disregard in the minute of 2026-02-10T{when}:00.000Z"
  expect refusal(automatic_replies().followed_by([disregard("Z", when)]))
    == "a finding names ticket Z, which isn't listed"
}

fn vendor_time(id: Str, from: Str, until: Str) -> Finding {
  samples.vendor_time(id, at(from), at(until))
}

fn customer_time(id: Str, from: Str, until: Str) -> Finding {
  samples.customer_time(id, at(from), at(until))
}

fn minor(id: Str, reported: Str, events: [(Str, EventType)]) -> Ticket {
  Ticket { ..severe(id, reported, events), severity: "minor" }
}

// The first month's minutes of outage, before and after the review.
fn outage(case: Case) -> (Int, Int) {
  change = recalculate(case)[0].months[0]
  (change.before.outage_minutes, change.after.outage_minutes)
}

// Each incident's added and removed minutes, after the review.
fn corrected(case: Case) -> List<(Int, Int)> {
  recalculate(case)[0].incidents_after
    .map(incident => (incident.added_minutes, incident.removed_minutes))
}

// The database was down for 610 minutes, but each ticket was closed in ten.
fn closed_early(corrections: [Finding]) -> Case {
  case_of([
    minor("A", "10:00", [("10:10", :resolved)]),
    minor("B", "15:00", [("15:05", :responded), ("15:10", :resolved)]),
    minor("C", "20:00", [("20:10", :resolved)]),
  ]).followed_by([merge(["A", "B", "C"], "severe")] + corrections)
}

test "vendor time fills the gaps between tickets, and a resolution in it answers nobody" {
  case = closed_early([vendor_time("C", "10:10", "20:00")])
  expect outcome(case) == Outcome { response: 305, is_late: true, repair: 610, added: 275_000 }
  expect recalculate(case)[0].incidents_after[0].repair.is_missed
  expect outage(case) == (0, 610) and corrected(case) == [(580, 0)]
}

test "a resolution just before vendor time, or in the minute that ends it, is a response" {
  expect outcome(closed_early([vendor_time("C", "10:11", "20:00")]))
    == Outcome { response: 10, repair: 609, added: 250_000 }
  expect outcome(closed_early([vendor_time("C", "10:00", "10:10:59")]))
    == Outcome { response: 10, repair: 30 }
}

test "a resolution in vendor time isn't a response, even if its minute is overridden" {
  case = closed_early([vendor_time("C", "10:10", "20:00"), customer_time("A", "10:10", "10:11")])
  expect outcome(case) == Outcome { response: 304, is_late: true, repair: 609, added: 275_000 }
}

test "nor is one on a ticket that's merged in later, and nor is the period's end" {
  case = case_of([
    severe("A", "15:00", [("15:10", :resolved)]),
    severe("B", "15:05", [("15:20", :resolved), ("16:00", :reopened), ("16:05", :resolved)]),
  ]).followed_by([vendor_time("A", "15:15", "15:25"), merge(["B", "A"], "severe")])
  expect outcome(case) == Outcome { response: 30, repair: 30 }
}

test "where periods overlap, the later finding wins" {
  case = case_of([
    severe("A", "15:00", [
      ("15:01", :responded),
      ("15:05", :waiting_on_customer),
      ("21:00", :resolved),
    ]),
  ])
  findings = [vendor_time("A", "15:00", "21:00"), customer_time("A", "17:00", "19:00")]
  (in_order, swapped) = (case.followed_by(findings), case.followed_by(findings.reversed()))
  expect recalculate(in_order)[0].incidents_before[0].repair.minutes == 5
  expect outcome(in_order) == Outcome { response: 1, repair: 240, added: 100_000 }
  expect outcome(swapped) == Outcome { response: 1, repair: 360, added: 175_000 }
  expect corrected(in_order) == [(235, 0)] and corrected(swapped) == [(355, 0)]
}

// Nobody updated B while A waited, and the wait was paid for as an outage.
fn stale_duplicate(earlier: Finding, finding: Finding) -> Case {
  a = severe("A", "15:00", [
    ("15:10", :responded),
    ("15:20", :waiting_on_customer),
    ("20:00", :resumed),
    ("20:10", :resolved),
  ])
  Case {
    ..case_of([a, severe("B", "15:05", [("20:10", :resolved)])]),
    issued_credits: [IssuedCredit { contract: "acme", month: month(2), cents: 175_000 }],
    earlier_findings: [earlier],
    findings: [finding],
  }
}

test "customer time stops a whole merged incident, and clawback applies as before" {
  var case = stale_duplicate(merge(["A", "B"], "severe"), customer_time("A", "15:20", "20:00"))
  expect recalculate(case)[0].incidents_before[0].repair.minutes == 310
  expect outcome(case) == Outcome { response: 10, repair: 30, taken_back: 175_000 }
  expect outage(case) == (310, 30) and corrected(case) == [(0, 280)]

  case.contracts[0].allows_clawback = false
  expect outcome(case) == Outcome { response: 10, repair: 30 }
  expect recalculate(case)[0].months[0].settlement.kept_cents == 175_000
}

test "customer time doesn't silence a ticket that's merged in afterward" {
  case = stale_duplicate(customer_time("A", "15:20", "20:00"), merge(["A", "B"], "severe"))
  expect outcome(case) == Outcome { response: 10, repair: 310 }
  expect recalculate(case)[0].months[0].after.due_cents == 175_000 and corrected(case) == [(0, 0)]
}

test "a merge runs whenever any of its parts, as corrected, did" {
  apart = case_of([
    severe("A", "15:00", [("15:05", :responded), ("15:10", :resolved)]),
    severe("B", "15:30", [("15:35", :responded), ("16:30", :resolved)]),
  ]).followed_by([vendor_time("A", "15:10", "16:00"), customer_time("B", "15:45", "16:10")])
  expect recalculate(apart)[0].incidents_after.map(incident => incident.repair.minutes) == [60, 35]
  expect outage(apart) == (70, 80) and corrected(apart) == [(50, 0), (0, 25)]

  together = apart.followed_by([merge(["A", "B"], "severe")])
  expect outcome(together).repair == 80 and outage(together) == (70, 80)
  expect corrected(together) == [(20, 10)]
}

test "vendor time that crosses into the next month can give a right to leave" {
  case = case_of([
    severe("A", "2026-01-20T10:00:00-05:00", [
      ("2026-01-20T10:10:00-05:00", :responded),
      ("2026-01-20T11:30:00-05:00", :resolved),
    ]),
    severe("B", "2026-02-28T23:00:00-05:00", [
      ("2026-02-28T23:05:00-05:00", :responded),
      ("2026-02-28T23:10:00-05:00", :resolved),
    ]),
  ]).followed_by([vendor_time("B", "2026-02-28T23:10:00-05:00", "2026-03-01T04:00:00-05:00")])
  first = recalculate(case)[0]
  expect first.incidents_after[1].repair.minutes == 300
  expect first.months.map(change => change.after.missed_targets) == [0, 1, 0, 0]
  expect first.months.map(change => change.after.outage_minutes) == [90, 60, 240, 0]
  expect first.months.map(change => change.after.due_cents) == [100_000, 225_000, 200_000, 0]
  expect first.termination_rights.map(right => (right.month, right.status)) == [(month(3), :arisen)]

  later = recalculate(Case { ..case, earlier_findings: case.findings, findings: [] })[0]
  expect [later.incidents_before, later.incidents_after].all(seen => seen == first.incidents_after)
  expect later.months.all(change => change.before == change.after)
  expect later.termination_rights.map(right => (right.month, right.status))
    == [(month(3), :already_held)]
}

test "vendor time keeps to business hours, and lasts through a regrade and a reattribution" {
  case = case_of([minor("A", "21:00", [("21:05", :responded), ("21:30", :resolved)])])
    .followed_by([vendor_time("A", "21:30", "2026-02-11T15:00:00Z")])
  regraded = case.followed_by([regrade("A", "severe")])
  excused = regraded.followed_by([blame("A", :customer)])
  expect outcome(case) == Outcome { response: 5, repair: 120 }
  expect outcome(regraded) == Outcome { response: 5, repair: 1080, added: 250_000 }
  expect outcome(excused) == Outcome { response: 5, repair: 1080 }
  expect [case, regraded, excused].map(outage) == [(0, 0), (0, 1080), (0, 0)]
  expect corrected(each(case, regraded, excused)) == [(1050, 0)]
}

test "a period can't start before its incident's earliest report, as that then stands" {
  early = "which is before its incident's earliest report"
  case = closed_early([vendor_time("C", "10:10", "20:00")])
  expect refusal(Case { ..case, findings: case.findings.reversed() })
    == "a period on ticket C runs from 2026-02-10T10:10:00.000Z, {early}"
  expect period_refusal("C", "09:59", "20:00")
    == "a period on ticket C runs from 2026-02-10T09:59:00.000Z, {early}"

  same_minute =
    case_of([severe("A", "15:00:30", [])]).followed_by([vendor_time("A", "15:00", "15:01")])
  expect refusal(same_minute) is none
}

// Tries both kinds of period, under a later one that overrides them.
fn period_refusal(id: Str, from: Str, until: Str) -> Text? {
  period = each(vendor_time(id, from, until), customer_time(id, from, until))
  refusal(closed_early([period, customer_time("A", "10:00", "2026-04-06T13:00:00Z")]))
}

test "a period needs a known ticket and a whole minute, and can't end after as_of" {
  expect period_refusal("Z", "10:10", "20:00") == "a finding names ticket Z, which isn't listed"
  until = each("10:10:55", "10:09:00")
  expect period_refusal("C", "10:10:05", until)
    == "a period on ticket C is empty: "
      + "until 2026-02-10T{until}.000Z isn't in a later minute than from 2026-02-10T10:10:05.000Z"
  expect period_refusal("C", "10:10", "2026-04-06T13:01:00Z")
    == "a period on ticket C runs until 2026-04-06T13:01:00.000Z, which is after as_of"
}

test "a period may end in the minute of as_of, and doesn't make its incident open" {
  expect outcome(closed_early([vendor_time("C", "10:10", "2026-04-06T13:00:30Z")])).repair == 79_380
}
