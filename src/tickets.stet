// Tickets as they were first recorded, and the timelines that their events add up to.
import json { Json }
import ./spans { Minute, Span, covers, minute_of }

pub type Cause = vendor | customer | third_party

pub data Ticket is Json {
  id: Text,
  contract: Text,
  severity: Text,
  cause: Cause = :vendor,
  reported_at: Moment,
  events: List<Event> = [],
}

pub data Event { at: Moment, type: EventType }
pub type EventType = responded | waiting_on_customer | resumed | resolved | reopened

pub spec fn are_distinct(ids: [Text]) -> Bool {
  opaque

  every j in 0..ids.size {
    every i in 0..j { ids[i] != ids[j] }
  }
}

pub data Timeline {
  ticket: Text,
  reported: Minute,
  responses: List<Minute>,
  resolutions: List<Minute>,
  open: List<Span>,         // The minutes at whose end the ticket was open, even if it was waiting.
  with_vendor: List<Span>,  // When the ticket was open, and wasn't waiting on the customer.
  is_open: Bool,
}

pub type TicketError =
  | after_review(ticket: Text, at: Moment)
  | before_report(ticket: Text, event: Event)
  | out_of_sequence(ticket: Text, event: Event, status: Status)
  | unclear_order(ticket: Text, at: Moment)

pub TicketError is Shown {
  fn text(self) -> Text {
    match self {
      :after_review(ticket, at) => "ticket {ticket}: {at} is after as_of"
      :before_report(ticket, event) =>
        "ticket {ticket}: {event.type.name} at {event.at} is before the report"
      :out_of_sequence(ticket, event, status) =>
        "ticket {ticket}: {event.type.name} at {event.at} can't happen while it's {status.name}"
      :unclear_order(ticket, at) => "ticket {ticket}: the order of its events at {at} is unclear: "
        + "list events that have the same time oldest first"
    }
  }
}

pub type Status = active | waiting | resolved

table status_after(status: Status, event: EventType) -> Status? {
  _                   | :responded           => status
  :active or :waiting | :waiting_on_customer => :waiting
  :waiting            | :resumed             => :active
  _                   | :resolved            => :resolved
  :resolved           | :reopened            => :active
  _                   | _                    => none
}

table is_repeat(status: Status, event: EventType) -> Bool {
  :resolved | :resolved            => true
  :waiting  | :waiting_on_customer => true
  _         | _                    => false
}

// Whether the last word by this minute was that the ticket is waiting on the customer, or resolved.
spec fn is_stopped(events: [Event], minute: Int) -> Bool {
  last = events.last() else return false
  if minute_of(last.at) <= minute and last.type is not :responded {
    last.type is :waiting_on_customer | :resolved
  } else {
    is_stopped(events[..events.size - 1], minute)
  }
}

// Events with the same time stay in the order in which they're listed.
fn Ticket.history(self) -> List<Event> { @events.sorted_by(event => event.at) }

fn Ticket.restart_times(self) -> Set<Moment> {
  Set.of(@events.filter(event => event.type is :reopened | :resumed).map(event => event.at))
}

internal fn Ticket.has_response_in(self, minute: Minute) -> Bool {
  @events.any(event => event.type is :responded and minute_of(event.at) == minute)
}

// The vendor answers for every minute since the report, except while it waited or was done.
internal spec fn Ticket.is_with_vendor(self, minute: Int, as_of: Moment) -> Bool {
  minute_of(@reported_at) <= minute < minute_of(as_of) and not is_stopped(@history(), minute)
}

// Whether such an event had happened by the end of this minute.
internal spec fn Ticket.had(self, type: EventType, minute: Int) -> Bool {
  any event in @events { event.type == type and minute_of(event.at) <= minute }
}

internal spec fn Ticket.is_open_at_end_of(self, minute: Int) -> Bool {
  minute_of(@reported_at) <= minute and not is_resolved(@history(), minute)
}

// Whether the last word by this minute was that the ticket is resolved.
spec fn is_resolved(events: [Event], minute: Int) -> Bool {
  claim if result {
    any event in events { event.type is :resolved and minute_of(event.at) <= minute }
  }

  last = events.last() else return false
  if minute_of(last.at) <= minute and last.type is not :responded {
    last.type is :resolved
  } else {
    is_resolved(events[..events.size - 1], minute)
  }
}

internal spec fn Ticket.is_open(self) -> Bool { not ends_resolved(@history()) }

spec fn ends_resolved(events: [Event]) -> Bool {
  last = events.last() else return false
  if last.type is :responded {
    ends_resolved(events[..events.size - 1])
  } else {
    last.type is :resolved
  }
}

pub spec fn Timeline.is_true_to(self, ticket: Ticket, as_of: Moment) -> Bool {
  opaque

  @ticket == ticket.id
    and @reported == minute_of(ticket.reported_at)
    and @reported <= minute_of(as_of)
    and @is_open == ticket.is_open()
    and (every minute: Int {
      covers(@with_vendor, minute) == ticket.is_with_vendor(minute, as_of)
    })
    and (every minute: Int {
      covers(@open, minute) == (minute < minute_of(as_of) and ticket.is_open_at_end_of(minute))
    })
    and (every event in ticket.events {
      if event.type is :responded { @responses.has(minute_of(event.at)) }
    })
    and (every minute in @responses {
      @reported <= minute <= minute_of(as_of) and any event in ticket.events {
        event.type is :responded and minute_of(event.at) == minute
      }
    })
    and (every event in ticket.events {
      if event.type is :resolved { @resolutions.has(minute_of(event.at)) }
    })
    and every minute in @resolutions {
      @reported <= minute <= minute_of(as_of)
        and any event in ticket.events { event.type is :resolved and minute_of(event.at) == minute }
    }
}

// A ticket that's still with the vendor runs until `as_of`.
internal fn Ticket.timeline(self, as_of: Moment) -> Timeline {
  claim if succeeds { result.is_true_to(self, as_of) }

  if @reported_at > as_of { fail TicketError.after_review(@id, @reported_at) }
  reported = minute_of(@reported_at)
  history = @history()
  restart_times = @restart_times()
  var status = Status.active, since = reported, open = List<Span>(), with_vendor = List<Span>()
  for at, event in history {
    invariant since == if at == 0 { reported } else { minute_of(history[at - 1].at) }
    invariant every done in history[..at] { @reported_at <= done.at <= as_of }
    invariant every minute: Int {
      if minute >= since { is_stopped(history[..at], minute) == (status is not :active) }
    }

    invariant every minute: Int {
      covers(with_vendor, minute)
        == (reported <= minute < since and not is_stopped(history[..at], minute))
    }

    invariant every minute: Int {
      if minute >= since { is_resolved(history[..at], minute) == (status is :resolved) }
    }

    invariant every minute: Int {
      covers(open, minute)
        == (reported <= minute < since and not is_resolved(history[..at], minute))
    }

    if event.at < @reported_at { fail TicketError.before_report(@id, event) }
    if event.at > as_of { fail TicketError.after_review(@id, event.at) }

    // If the events are listed newest first, what looks like a repeat really followed the restart.
    if is_repeat(status, event.type) and restart_times.has(event.at) {
      fail TicketError.unclear_order(@id, event.at)
    }

    elapsed = Span { start: since, end: minute_of(event.at) }
    if status is not :resolved { open.push(elapsed) }
    if status is :active { with_vendor.push(elapsed) }

    since = minute_of(event.at)
    status =
      status_after(status, event.type) else fail TicketError.out_of_sequence(@id, event, status)
  }

  rest = Span { start: since, end: minute_of(as_of) }
  if status is not :resolved { open.push(rest) }
  if status is :active { with_vendor.push(rest) }

  Timeline {
    ticket: @id,
    reported,
    responses: history.filter(event => event.type is :responded).map(event => minute_of(event.at)),
    resolutions: history.filter(event => event.type is :resolved).map(event => minute_of(event.at)),
    open,
    with_vendor,
    is_open: status is not :resolved,
  }
}
