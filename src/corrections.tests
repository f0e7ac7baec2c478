// The findings that correct a timeline, in the owner's worked cases and then in drawn ones.
import ./example_case { example_with, merged }
import ./findings { Finding }
import ./outcomes { Outcome, outcome, refusal }
import ./review { Case, Statement, recalculate }
import ./samples {
  acme, at, blame, credit, customer_time, disregard, merge, month, regrade, severe, ticket,
  vendor_time,
}
import ./tickets { Cause, Event, EventType, Ticket }

fn Case.followed_by(self, findings: [Finding]) -> Case {
  Case { ..self, findings: @findings + findings }
}

fn automatic_replies() -> Case {
  merged(
    severe("A", "02-10 15:00", [
      ("02-10 15:00:20", :responded),
      ("02-10 16:00", :responded),
      ("02-10 16:30", :resolved),
    ]),
    severe("B", "02-10 15:00", [("02-10 15:00:40", :responded), ("02-10 15:30", :resolved)]),
  )
}

test "disregarding one ticket's response leaves another's in the same minute" {
  expect outcome(automatic_replies().followed_by([disregard("A", at("02-10 15:00"))]))
    == Outcome { response: 0, repair: 90, added: 100_000 }
}

test "with both automatic replies disregarded, once or twice, the next response counts" {
  findings =
    [disregard("A", at("02-10 15:00"))] + List.filled(each(1, 2), disregard("B", at("02-10 15:00")))
  expect outcome(automatic_replies().followed_by(findings))
    == Outcome { response: 60, is_late: true, repair: 90, added: 125_000 }
}

test "all of a minute's responses are disregarded, but not its resolution" {
  (resolved, minutes) = each(("02-10 15:10:50", 10), ("02-10 15:20", 20))
  a = severe("A", "02-10 15:00", [
    ("02-10 15:10:05", :responded),
    ("02-10 15:10:40", :responded),
    (resolved, :resolved),
  ])
  expect outcome(example_with([a]).followed_by([disregard("A", at("02-10 15:10:20"))]))
    == Outcome { response: minutes, repair: minutes }
}

test "only a response that the named ticket has on record can be disregarded" {
  when = each("16:00", "15:01", "15:30")
  expect refusal(automatic_replies().followed_by([disregard("B", at("02-10 {when}"))]))
    == "ticket B has no responded event to disregard in the minute of 2026-02-10T{when}:00.000Z"
  expect refusal(automatic_replies().followed_by([disregard("Z", at("02-10 {when}"))]))
    == "a finding names ticket Z, which isn't listed"
}

// The first month's minutes of outage, before and after the review.
fn outage(case: Case) -> (Int, Int) {
  change = recalculate(case)[0].months[0]
  (change.before.outage_minutes, change.after.outage_minutes)
}

// Each incident's added and removed minutes, after the review.
fn added_and_removed(case: Case) -> List<(Int, Int)> {
  recalculate(case)[0].incidents_after
    .map(incident => (incident.added_minutes, incident.removed_minutes))
}

// The database was down for 610 minutes, but each ticket was closed in ten.
fn closed_early(corrections: [Finding]) -> Case {
  example_with([
    ticket("A", "02-10 10:00", [("02-10 10:10", :resolved)]),
    ticket("B", "02-10 15:00", [("02-10 15:05", :responded), ("02-10 15:10", :resolved)]),
    ticket("C", "02-10 20:00", [("02-10 20:10", :resolved)]),
  ]).followed_by([merge(["A", "B", "C"], "severe")] + corrections)
}

test "vendor time fills the gaps between tickets, and a resolution in it answers nobody" {
  case = closed_early([vendor_time("C", at("02-10 10:10"), at("02-10 20:00"))])
  expect outcome(case) == Outcome { response: 305, is_late: true, repair: 610, added: 275_000 }
  expect recalculate(case)[0].incidents_after[0].repair.is_missed
  expect outage(case) == (0, 610) and added_and_removed(case) == [(580, 0)]
}

test "a resolution just before vendor time, or in the minute that ends it, is a response" {
  expect outcome(closed_early([vendor_time("C", at("02-10 10:11"), at("02-10 20:00"))]))
    == Outcome { response: 10, repair: 609, added: 250_000 }
  expect outcome(closed_early([vendor_time("C", at("02-10 10:00"), at("02-10 10:10:59"))]))
    == Outcome { response: 10, repair: 30 }
}

test "a resolution in vendor time isn't a response, even if its minute is overridden" {
  case = closed_early([
    vendor_time("C", at("02-10 10:10"), at("02-10 20:00")),
    customer_time("A", at("02-10 10:10"), at("02-10 10:11")),
  ])
  expect outcome(case) == Outcome { response: 304, is_late: true, repair: 609, added: 275_000 }
}

test "vendor time covers a later-merged ticket's resolution, and its own end isn't a response" {
  case = example_with([
    severe("A", "02-10 15:00", [("02-10 15:10", :resolved)]),
    severe("B", "02-10 15:05", [
      ("02-10 15:20", :resolved),
      ("02-10 16:00", :reopened),
      ("02-10 16:05", :resolved),
    ]),
  ])
    .followed_by([
      vendor_time("A", at("02-10 15:15"), at("02-10 15:25")),
      merge(["B", "A"], "severe"),
    ])
  expect outcome(case) == Outcome { response: 30, repair: 30 }
}

test "where periods overlap, the later finding wins" {
  case = example_with([
    severe("A", "02-10 15:00", [
      ("02-10 15:01", :responded),
      ("02-10 15:05", :waiting_on_customer),
      ("02-10 21:00", :resolved),
    ]),
  ])
  findings = [
    vendor_time("A", at("02-10 15:00"), at("02-10 21:00")),
    customer_time("A", at("02-10 17:00"), at("02-10 19:00")),
  ]
  (in_order, swapped) = (case.followed_by(findings), case.followed_by(findings.reversed()))
  expect recalculate(in_order)[0].incidents_before[0].repair.minutes == 5
  expect outcome(in_order) == Outcome { response: 1, repair: 240, added: 100_000 }
  expect outcome(swapped) == Outcome { response: 1, repair: 360, added: 175_000 }
  expect added_and_removed(in_order) == [(235, 0)] and added_and_removed(swapped) == [(355, 0)]
}

// Nobody updated B while A waited, and the wait was paid for as an outage.
fn stale_duplicate(earlier: Finding, finding: Finding) -> Case {
  a = severe("A", "02-10 15:00", [
    ("02-10 15:10", :responded),
    ("02-10 15:20", :waiting_on_customer),
    ("02-10 20:00", :resumed),
    ("02-10 20:10", :resolved),
  ])
  Case {
    ..example_with([a, severe("B", "02-10 15:05", [("02-10 20:10", :resolved)])]),
    issued_credits: [credit(2, 175_000)],
    earlier_findings: [earlier],
    findings: [finding],
  }
}

test "customer time stops a whole merged incident, and only clawback takes its credit back" {
  var case = stale_duplicate(
    merge(["A", "B"], "severe"),
    customer_time("A", at("02-10 15:20"), at("02-10 20:00")),
  )
  expect recalculate(case)[0].incidents_before[0].repair.minutes == 310
  expect outcome(case) == Outcome { response: 10, repair: 30, taken_back: 175_000 }
  expect outage(case) == (310, 30) and added_and_removed(case) == [(0, 280)]

  case.contracts[0].allows_clawback = false
  expect outcome(case) == Outcome { response: 10, repair: 30 }
  expect recalculate(case)[0].months[0].settlement.kept_cents == 175_000
}

test "customer time doesn't silence a ticket that's merged in afterward" {
  case = stale_duplicate(
    customer_time("A", at("02-10 15:20"), at("02-10 20:00")),
    merge(["A", "B"], "severe"),
  )
  expect outcome(case) == Outcome { response: 10, repair: 310 }
  expect recalculate(case)[0].months[0].after.due_cents == 175_000
    and added_and_removed(case) == [(0, 0)]
}

test "a merge runs whenever any of its parts, as corrected, did" {
  apart = example_with([
    severe("A", "02-10 15:00", [("02-10 15:05", :responded), ("02-10 15:10", :resolved)]),
    severe("B", "02-10 15:30", [("02-10 15:35", :responded), ("02-10 16:30", :resolved)]),
  ])
    .followed_by([
      vendor_time("A", at("02-10 15:10"), at("02-10 16:00")),
      customer_time("B", at("02-10 15:45"), at("02-10 16:10")),
    ])
  expect recalculate(apart)[0].incidents_after.map(incident => incident.repair.minutes) == [60, 35]
  expect outage(apart) == (70, 80) and added_and_removed(apart) == [(50, 0), (0, 25)]

  together = apart.followed_by([merge(["A", "B"], "severe")])
  expect outcome(together).repair == 80 and outage(together) == (70, 80)
  expect added_and_removed(together) == [(20, 10)]
}

// The contract is in New York, where March begins at 05:00 UTC.
test "vendor time that crosses into the next month can give a right to leave" {
  case = example_with([
    severe("A", "01-20 15:00", [("01-20 15:10", :responded), ("01-20 16:30", :resolved)]),
    severe("B", "03-01 04:00", [("03-01 04:05", :responded), ("03-01 04:10", :resolved)]),
  ]).followed_by([vendor_time("B", at("03-01 04:10"), at("03-01 09:00"))])
  first = recalculate(case)[0]
  expect first.incidents_after[1].repair.minutes == 300
  expect first.months.map(change => change.after.missed_targets) == [0, 1, 0, 0]
  expect first.months.map(change => change.after.outage_minutes) == [90, 60, 240, 0]
  expect first.months.map(change => change.after.due_cents) == [100_000, 225_000, 200_000, 0]
  expect first.termination_rights.map(right => (right.month, right.status)) == [(month(3), :arisen)]

  later = recalculate(Case { ..case, earlier_findings: case.findings, findings: [] })[0]
  expect [later.incidents_before, later.incidents_after].all(seen => seen == first.incidents_after)
  expect later.months.all(change => change.before == change.after)
  expect later.termination_rights.map(right => (right.month, right.status))
    == [(month(3), :already_held)]
}

test "vendor time keeps to business hours, and lasts through a regrade and a reattribution" {
  case = example_with([
    ticket("A", "02-10 21:00", [("02-10 21:05", :responded), ("02-10 21:30", :resolved)]),
  ]).followed_by([vendor_time("A", at("02-10 21:30"), at("02-11 15:00"))])
  regraded = case.followed_by([regrade("A", "severe")])
  excused = regraded.followed_by([blame("A", :customer)])
  expect outcome(case) == Outcome { response: 5, repair: 120 }
  expect outcome(regraded) == Outcome { response: 5, repair: 1080, added: 250_000 }
  expect outcome(excused) == Outcome { response: 5, repair: 1080 }
  expect [case, regraded, excused].map(outage) == [(0, 0), (0, 1080), (0, 0)]
  expect added_and_removed(each(case, regraded, excused)) == [(1050, 0)]
}

test "a period can't start before its incident's earliest report, as that then stands" {
  early = "which is before its incident's earliest report"
  case = closed_early([vendor_time("C", at("02-10 10:10"), at("02-10 20:00"))])
  expect refusal(Case { ..case, findings: case.findings.reversed() })
    == "a period on ticket C runs from 2026-02-10T10:10:00.000Z, {early}"
  expect period_refusal("C", "02-10 09:59", "02-10 20:00")
    == "a period on ticket C runs from 2026-02-10T09:59:00.000Z, {early}"

  same_minute = example_with([severe("A", "02-10 15:00:30", [])])
    .followed_by([vendor_time("A", at("02-10 15:00"), at("02-10 15:01"))])
  expect refusal(same_minute) is none
}

// Tries both kinds of period, under a later one that overrides them.
fn period_refusal(id: Str, from: Str, until: Str) -> Text? {
  period = each(vendor_time(id, at(from), at(until)), customer_time(id, at(from), at(until)))
  refusal(closed_early([period, customer_time("A", at("02-10 10:00"), at("04-06 13:00"))]))
}

test "a period needs a known ticket and a whole minute, and can't end after as_of" {
  expect period_refusal("Z", "02-10 10:10", "02-10 20:00")
    == "a finding names ticket Z, which isn't listed"
  until = each("10:10:55", "10:09:00")
  expect period_refusal("C", "02-10 10:10:05", "02-10 {until}")
    == "a period on ticket C is empty: "
      + "until 2026-02-10T{until}.000Z isn't in a later minute than from 2026-02-10T10:10:05.000Z"
  expect period_refusal("C", "02-10 10:10", "04-06 13:01")
    == "a period on ticket C runs until 2026-04-06T13:01:00.000Z, which is after as_of"
}

test "a period may end in the minute of as_of, and doesn't make its incident open" {
  expect outcome(closed_early([vendor_time("C", at("02-10 10:10"), at("04-06 13:00:30"))])).repair
    == 79_380
}

// The drawn cases add one correction anywhere among the findings, and compare the two statements.

type Slot = Int where 0 <= it <= 3
type Severity = minor | severe

// Delays are squared, so that they fall on both sides of short targets and of long ones.
type Delay = Int where 0 <= it <= 150

fn duration(delay: Delay) -> Duration { 1s * (delay * delay) }

const lifecycle: List<EventType> = [
  :responded,
  :waiting_on_customer,
  :resumed,
  :resolved,
  :reopened,
  :resolved,
]

data Draft { severity: Severity, reported: Delay, is_answered: Bool, gaps: [Delay; 6] }

type Kind = vendor_time | customer_time | disregard_response
data Correction { kind: Kind, slot: Slot, lead: Delay, length: Delay }

type Step = merge(Slot, Slot, Severity) | blame(Slot, Cause) | correct(Correction)

// Tickets are reported on February's last evening, so that they overlap and cross into March.
fn drafted(draft: Draft, slot: Int) -> Ticket {
  reported_at = at("02-28 19:00") + duration(draft.reported)
  var when = reported_at, events = List<Event>()
  for index, type in lifecycle {
    when += duration(draft.gaps[index]) / 10
    if draft.is_answered or type is not :responded { events.push(Event { at: when, type }) }
  }

  Ticket { id: "{slot}", contract: "acme", severity: draft.severity.name, reported_at, events }
}

fn findings_for(step: Step, listed: [Ticket]) -> List<Finding> {
  match step {
    :merge(a, b, severity) if a == b => [regrade("{a}", severity.name)]
    :merge(a, b, severity) => [merge(["{a}", "{b}"], severity.name, :vendor)]
    :blame(slot, cause) => [blame("{slot}", cause)]
    :correct(correction) => {
      named = listed[correction.slot]
      from = named.reported_at + duration(correction.lead)
      until = from + 1m + duration(correction.length)
      match correction.kind {
        :vendor_time => [vendor_time(named.id, from, until)]
        :customer_time => [customer_time(named.id, from, until)]
        :disregard_response => named.events
          .filter(event => event.type is :responded)
          .map(event => disregard(named.id, event.at))
      }
    }
  }
}

fn statement_after(steps: [Step], drafts: [Draft]) -> Statement {
  listed = List.filled_by(drafts.size, slot => drafted(drafts[slot], slot))
  recalculate(Case {
    as_of: at("04-01 00:00"),
    contracts: [acme()],
    tickets: listed,
    issued_credits: [],
    findings: steps.flat_map(step => findings_for(step, listed)),
  })[0]
}

test "customer time never raises what a month is due, and the other corrections never lower it" (
  drafts: [Draft; 4],
  earlier: List<Step>,
  added: Correction,
  later: List<Step>,
) {
  plain = statement_after(earlier + later, drafts)
  corrected = statement_after(earlier + [Step.correct(added)] + later, drafts)
  expect corrected.months.size == plain.months.size
  for index, change in corrected.months {
    rise = change.after.due_cents - plain.months[index].after.due_cents
    expect if added.kind is :customer_time { rise <= 0 } else { rise >= 0 }
  }
}

test "a correction never changes another incident" (
  drafts: [Draft; 4],
  earlier: List<Step>,
  added: Correction,
  later: List<Step>,
) {
  others = [earlier + later, earlier + [Step.correct(added)] + later].map(
    steps => statement_after(steps, drafts).incidents_after
      .filter(incident => not incident.tickets.has("{added.slot}"))
  )
  expect others[0] == others[1]
}
