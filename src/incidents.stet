// An incident as the findings leave it, and the rule for when it was answered.
import ./corrections { FalseAnswers }
import ./findings { Classification, Finding, is_disregarded, is_in_vendor_time, runs }
import ./minute_tree { MinuteTree }
import ./spans { Minute, MinuteSet, Span, Tally, covers }
import ./tickets { Ticket, Timeline, are_distinct }

// "With the vendor" is always as the tickets were recorded, and "running" is always as corrected.
pub data Incident {
  classification: Classification,
  timelines: List<Timeline>,   // As they were recorded.
  responses: List<Minute>,     // Those that aren't disregarded.
  vendor_periods: List<Span>,  // Even those that were overridden.
  running: MinuteSet,
} where timelines.size > 0

pub fn Incident.of(
  classification: Classification,
  take timelines: List<Timeline>,
  running: MinuteTree,
  false_answers: FalseAnswers,
) -> Incident {
  Incident {
    classification,
    responses: false_answers.responses_left(timelines),
    vendor_periods: false_answers.vendor_periods_on(timelines),
    running: running.to_set(),
    timelines,  // It comes last, so that it's moved and not copied.
  }
}

pub fn Incident.ticket_ids(self) -> List<Text> { @timelines.map(timeline => timeline.ticket) }

pub fn Incident.start(self) -> Minute {
  claim any timeline in @timelines { result == timeline.reported }
  claim every timeline in @timelines { result <= timeline.reported }

  @timelines.map(timeline => timeline.reported).min() else panic("an incident has a ticket")
}

// The first response on any of the tickets, or the first resolution that counts, if that's earlier.
pub fn Incident.answered(self) -> Minute? {
  claim @is_first_answer(result)

  // Closing a ticket on a service that's still down answers nobody.
  still_down = Tally.of(@vendor_periods)
  (
    @responses + @resolutions_with_no_other_open().filter(minute => still_down.at(minute) == 0)
  ).min()
}

pub spec fn Incident.is_first_answer(self, answer: Minute?) -> Bool {
  (if answer is some(first) { @has_answer_in(first) } else { true }) and every minute: Minute {
    if @has_answer_in(minute) { answer is some(first) and first <= minute }
  }
}

pub spec fn Incident.has_answer_in(self, minute: Minute) -> Bool {
  @responses.has(minute) or (@is_resolved_in(minute) and not covers(@vendor_periods, minute))
}

// A resolution counts only if none of the other tickets is open at the end of its minute.
pub spec fn Incident.is_resolved_in(self, minute: Minute) -> Bool {
  any at, timeline in @timelines {
    timeline.resolutions.has(minute) and not @is_another_open(at, minute)
  }
}

pub spec fn Incident.is_another_open(self, position: Int, minute: Int) -> Bool {
  any at, other in @timelines { at != position and covers(other.open, minute) }
}

fn Incident.resolutions_with_no_other_open(self) -> List<Minute> {
  claim every minute: Minute { result.has(minute) == @is_resolved_in(minute) }

  if @timelines.size == 1 { return @timelines[0].resolutions }
  all_open = Tally.of(@timelines.flat_map(timeline => timeline.open))
  var counted = List<Minute>()
  for at, timeline in @timelines {
    invariant every minute: Minute {
      counted.has(minute) == any done in 0..at {
        @timelines[done].resolutions.has(minute) and not @is_another_open(done, minute)
      }
    }

    // The ticket may itself be open again by the end of the minute, and that doesn't matter.
    own_open = Tally.of(timeline.open)
    prove every minute: Minute {
      (all_open.depth(minute) != own_open.depth(minute)) == @is_another_open(at, minute)
    } by {
      others_add_to_the_count(@timelines, at, minute)
    }

    counted += timeline.resolutions.filter(minute => all_open.at(minute) == own_open.at(minute))
  }

  counted
}

// As recorded, the incident is with the vendor whenever any of its tickets is.
pub spec fn Incident.is_recorded_with_vendor(self, minute: Int) -> Bool {
  any timeline in @timelines { covers(timeline.with_vendor, minute) }
}

pub fn Incident.recorded_with_vendor(self) -> MinuteSet {
  claim every minute: Int {
    covers(result.spans, minute) == @is_recorded_with_vendor(minute)
  }

  MinuteSet.of(@timelines.flat_map(timeline => timeline.with_vendor))
}

// Each of its timelines says what the one ticket with that id does, and no two share an id.
pub spec fn Incident.is_true_to(self, tickets: [Ticket], as_of: Moment) -> Bool {
  are_distinct(ids_of(@timelines))
    and every timeline in @timelines { is_from(timeline, tickets, as_of) }
}

pub spec fn Incident.is_corrected_by(self, findings: [Finding]) -> Bool {
  opaque

  (every minute: Int {
    covers(@running.spans, minute)
      == any timeline in @timelines { is_running(timeline, findings, minute) }
  })
    and (every minute: Int {
      covers(@vendor_periods, minute)
        == any timeline in @timelines { is_in_vendor_time(findings, timeline.ticket, minute) }
    })
    and every minute: Minute {
      @responses.has(minute) == any timeline in @timelines {
        timeline.responses.has(minute) and not is_disregarded(findings, timeline.ticket, minute)
      }
    }
}

pub spec fn is_running(timeline: Timeline, findings: [Finding], minute: Int) -> Bool {
  runs(findings, timeline.ticket, minute, covers(timeline.with_vendor, minute))
}

spec fn is_from(timeline: Timeline, tickets: [Ticket], as_of: Moment) -> Bool {
  tickets.any(ticket => ticket.id == timeline.ticket) and every ticket in tickets {
    if ticket.id == timeline.ticket { timeline.is_true_to(ticket, as_of) }
  }
}

pub spec fn ids_of(timelines: [Timeline]) -> [Text] { timelines.map(timeline => timeline.ticket) }

pub spec fn times_listed(timelines: [Timeline], id: Text) -> Int {
  timelines.count(timeline => timeline.ticket == id)
}

// Counting open spans tells whether another ticket is open.
proof fn others_add_to_the_count(timelines: [Timeline], position: Size, minute: Int) {
  spec all = timelines.flat_map(timeline => timeline.open).count(span => span.has(minute))
  spec own = if timelines.get(position) is some(timeline) {
    timeline.open.count(span => span.has(minute))
  } else {
    0
  }

  claim all >= own
  claim (all != own) == any at, other in timelines { at != position and covers(other.open, minute) }

  if timelines.size > 0 {
    others_add_to_the_count(timelines[..timelines.size - 1], position, minute)
  }
}
