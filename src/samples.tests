// Builders that the tests share.
import time
import ./spans { Span, minute_of }
import ./tickets { Event, EventType, Ticket }

// Reads a time in 2026 and in UTC, such as "03-02 09:00". March 2 is a Monday.
pub fn at(when: Str) -> Moment {
  time.parse("2026-{when.replace(" ", "T")}:00Z") else panic("a test's time is valid")
}

pub fn span(start: Str, end: Str) -> Span {
  Span { start: minute_of(at(start)), end: minute_of(at(end)) }
}

pub fn ticket(id: Str, reported: Str, events: [(Str, EventType)] = []) -> Ticket {
  Ticket {
    id,
    contract: "acme",
    severity: "minor",
    reported_at: at(reported),
    events: events.map(event => Event { at: at(event.0), type: event.1 }),
  }
}
