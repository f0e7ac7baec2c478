// Tries the ways in which a ticket's events can tie, listed oldest first and newest first.
import ./example_case { example_with }
import ./outcomes { Outcome, outcome, refusal }
import ./review { Case, Statement, recalculate }
import ./samples { acme, at, merge, severe, ticket }
import ./tickets { Event, EventType, Ticket, TicketError }

const unclear_order = "ticket A: the order of its events at 2026-02-10T16:00:00.000Z is unclear: list events that have the same time oldest first"

test "a reopening and a resolution at the same time are refused if they're listed newest first" {
  a = severe("A", "02-10 15:00", [
    ("02-10 16:00", :resolved),
    ("02-10 16:00", :reopened),
    ("02-10 15:20", :resolved),
  ])
  expect refusal(example_with([a])) == unclear_order

  events = each(a.events.reversed(), a.events.filter(event => event.type is not :reopened))
  expect outcome(example_with([Ticket { ..a, events }])) == Outcome { response: 20, repair: 20 }
}

fn waited_twice(resumed: Str) -> Case {
  example_with([
    severe("A", "02-10 15:00", [
      ("02-10 17:00", :resolved),
      ("02-10 16:00", :waiting_on_customer),
      (resumed, :resumed),
      ("02-10 15:10", :waiting_on_customer),
    ]),
  ])
}

test "a wait's end and the next one's start, newest first, are refused unless a second apart" {
  expect refusal(waited_twice("02-10 16:00")) == unclear_order
  expect outcome(waited_twice("02-10 16:00:01"))
    == Outcome { response: 70, is_late: true, repair: 70, added: 125_000 }
}

// Events that are 40 seconds apart are sometimes in the same minute, and sometimes not.
table Gap | seconds: Int {
  tied    | 0
  apart   | 40
}

// What really happened to a ticket, oldest first.
data History { events: List<Event> = [], repeats: List<Moment> = [] }

// Returns none if the event can't come next.
fn History.followed_by(self, gap: Gap, type: EventType) -> History? {
  latest = @events.last_where(event => event.type is not :responded)?.type
  is_possible = match type {
    :resumed => latest == :waiting_on_customer
    :reopened => latest == :resolved
    :waiting_on_customer => latest != :resolved
    :responded | :resolved => true
  }

  if not is_possible { return none }
  when = (@events.last()?.at else at("03-02 09:00")) + 1s * gap.seconds
  var next = copy self
  next.events.push(Event { at: when, type })
  if latest == type { next.repeats.push(when) }
  next
}

fn History.is_unclear(self) -> Bool {
  @events.any(event => event.type is :reopened | :resumed and @repeats.has(event.at))
}

// The ticket is alone before the review, and merged after it. Returns none if it's refused.
fn statements_with(events: [Event]) -> List<Statement>? {
  case = Case {
    as_of: at("03-02 18:00"),
    contracts: [acme()],
    tickets: [
      Ticket { ..ticket("A", "03-02 09:00"), events },
      ticket("B", "03-02 09:00", [("03-02 09:01", :resolved)]),
    ],
    issued_credits: [],
    findings: [merge(["A", "B"], "severe")],
  }

  recalculate(case) catch TicketError(_) { return none }
}

fn expect_no_guess(history: History) {
  oldest_first = statements_with(history.events)
  newest_first = statements_with(history.events.reversed())
  expect oldest_first is none or newest_first is none or newest_first == oldest_first
  expect (oldest_first is none) == history.is_unclear()
}

fn try_every_sequel(history: History, more_events: Size) {
  expect_no_guess(history)
  if more_events == 0 { return }
  for gap in Gap.all {
    for type in EventType.all {
      if history.followed_by(gap, type) is some(next) { try_every_sequel(next, more_events - 1) }
    }
  }
}

test "reversing any history of up to five events gives the same statements, or a refusal" {
  try_every_sequel(History {}, 5)
}

type Steps = List<(Gap, EventType)> where it.size <= 30

test "reversing a drawn history of up to 30 events gives the same statements, or a refusal" (
  steps: Steps,
) {
  var history = History {}
  for (gap, type) in steps {
    history = history.followed_by(gap, type) else continue
    expect_no_guess(history)
  }
}
