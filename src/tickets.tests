import ./samples { at, span, ticket }

fn timeline_of(events: [(Str, EventType)]) -> Timeline {
  ticket("T1", "03-02 09:00", events).timeline(at("03-02 18:00"))
}

test "a wait on the customer, and the time until a ticket is reopened, are left out" {
  timeline = timeline_of([
    ("03-02 10:00", :waiting_on_customer),
    ("03-02 11:00", :resumed),
    ("03-02 12:00", :resolved),
    ("03-02 15:00", :reopened),
  ])
  expect timeline.with_vendor == [
    span("03-02 09:00", "03-02 10:00"),
    span("03-02 11:00", "03-02 12:00"),
    span("03-02 15:00", "03-02 18:00"),
  ]
  expect timeline.is_open
}

test "a reminder doesn't end a wait, and a wait may still be going on" {
  timeline = timeline_of([
    ("03-02 10:00", :waiting_on_customer),
    ("03-02 11:00", each(EventType.responded, EventType.waiting_on_customer)),
  ])
  expect timeline.with_vendor == [span("03-02 09:00", "03-02 10:00")]
  expect timeline.is_open
}

test "the responses and the resolutions are found, however the events are listed" {
  response = each("03-02 10:00", "03-02 13:00")
  timeline =
    timeline_of([("03-02 14:00", :responded), ("03-02 12:00", :resolved), (response, :responded)])
  expect timeline.responses == [minute_of(at(response)), minute_of(at("03-02 14:00"))]
  expect timeline.resolutions == [minute_of(at("03-02 12:00"))]

  waiting = timeline_of([("03-02 10:00", :waiting_on_customer)])
  expect waiting.responses.is_empty() and waiting.resolutions.is_empty()
}

test "events at the same time happen in the order listed" {
  expect timeline_of([("03-02 10:00", :resolved), ("03-02 10:00", :reopened)]).is_open
  expect timeline_of([
    ("03-02 10:00", :reopened),
    ("03-02 10:00", :resolved),
  ]) fails :out_of_sequence(_, _, :active)
}

test "a repeat is refused even if it's listed after the restart that it ties with" {
  (stop, restart) = each(
    (EventType.resolved, EventType.reopened),
    (EventType.waiting_on_customer, EventType.resumed),
  )
  expect timeline_of([
    ("03-02 10:00", stop),
    ("03-02 11:00", restart),
    ("03-02 11:00", stop),
    ("03-02 11:00", :responded),
    ("03-02 11:00", stop),
  ]) fails :unclear_order("T1", _)
}

test "a timeline that can't have happened is refused" {
  expect timeline_of([("03-02 08:59", :responded)]) fails :before_report(_, _)
  expect timeline_of([("03-02 18:01", :resolved)]) fails :after_review(_, _)
  expect ticket("T1", "03-03 09:00").timeline(at("03-02 09:00")) fails :after_review(_, _)
  expect timeline_of([("03-02 10:00", :resumed)]) fails :out_of_sequence(_, _, :active)
  expect timeline_of([
    ("03-02 10:00", :resolved),
    ("03-02 11:00", :waiting_on_customer),
  ]) fails :out_of_sequence(_, _, :resolved)
}

test "only a wait can be resumed, and only a resolved ticket reopened" {
  expect timeline_of([
    ("03-02 10:00", :resolved),
    ("03-02 11:00", :resumed),
  ]) fails :out_of_sequence(_, _, :resolved)
  expect timeline_of([
    ("03-02 10:00", :waiting_on_customer),
    ("03-02 11:00", :reopened),
  ]) fails :out_of_sequence(_, _, :waiting)
}

test "a report, an event and the review may all be at the same moment" {
  expect ticket("T1", "03-02 09:00", [("03-02 09:00", :resolved)])
    .timeline(at("03-02 09:00")) succeeds
}

test "events in the same minute happen in the order of their seconds" {
  var subject =
    ticket("T1", "03-02 09:00", [("03-02 10:00", :reopened), ("03-02 10:00", :resolved)])
  subject.events[0].at += 30s
  expect subject.timeline(at("03-02 18:00")).is_open
}
