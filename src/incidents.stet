// An incident as the findings leave it, and the rule for when it was answered.
import json { Json }
import ./corrections { FalseAnswers, is_disregarded, is_in_vendor_time, runs }
import ./minute_tree { MinuteTree }
import ./spans { Minute, MinuteSet, Span, Tally, covers, minute_of }
import ./tickets { Cause, Ticket, Timeline }

pub type Finding =
  | regrade(Regrade)
  | merge(Merge)
  | reattribute(Reattribute)
  | vendor_time(CorrectedPeriod)
  | customer_time(CorrectedPeriod)
  | disregard_response(DisregardResponse)

pub Finding is Json { tag = :member("type") }

pub data Regrade { ticket: Text, severity: Text }

// The cause may be left out if the tickets agree on it.
pub data Merge { tickets: List<Text>, severity: Text, cause: Cause? = none }
  where tickets.size >= 2, "needs at least two tickets"

pub data Reattribute { ticket: Text, cause: Cause? = none, contract: Text? = none }
  where cause is not none or contract is not none, "needs a cause or a contract"

// Once seconds are dropped, it includes `from` and excludes `until`.
pub data CorrectedPeriod { ticket: Text, from: Moment, until: Moment }

internal spec fn CorrectedPeriod.has(self, minute: Int) -> Bool {
  minute_of(@from) <= minute < minute_of(@until)
}

internal fn CorrectedPeriod.span(self) -> Span {
  Span { start: minute_of(@from), end: minute_of(@until) }
}

pub data DisregardResponse { ticket: Text, at: Moment }

pub type FindingError =
  | duplicate_ticket(Text)
  | unknown_ticket(Text)
  | different_contracts(Text, Text)
  | different_causes(Text, Text)
  | named_twice(Text)
  | empty_period(ticket: Text, from: Moment, until: Moment)
  | period_after_review(ticket: Text, until: Moment)
  | period_before_report(ticket: Text, from: Moment)
  | no_such_response(ticket: Text, at: Moment)

pub FindingError is Shown {
  fn text(self) -> Text {
    match self {
      :duplicate_ticket(id) => "ticket {id} is listed twice"
      :unknown_ticket(id) => "a finding names ticket {id}, which isn't listed"
      :different_contracts(a, b) => "can't merge {a} and {b}, which are under different contracts"
      :different_causes(a, b) => "the merge of {a} and {b} needs a cause, since theirs differ"
      :named_twice(id) => "a merge names ticket {id} twice"
      :empty_period(id, from, until) =>
        "a period on ticket {id} is empty: until {until} isn't in a later minute than from {from}"
      :period_after_review(id, until) =>
        "a period on ticket {id} runs until {until}, which is after as_of"
      :period_before_report(id, from) =>
        "a period on ticket {id} runs from {from}, which is before its incident's earliest report"
      :no_such_response(id, at) =>
        "ticket {id} has no responded event to disregard in the minute of {at}"
    }
  }
}

// What decides the terms that an incident is judged by.
pub data Classification { contract: Text, severity: Text, cause: Cause }

// Whether the findings make these two tickets one incident.
pub spec fn are_merged(findings: [Finding], a: Text, b: Text) -> Bool {
  last = findings.last() else return a == b
  earlier = findings[..findings.size - 1]
  are_merged(earlier, a, b)
    or (last is :merge(merge)
      and merge.tickets.any(named => are_merged(earlier, named, a))
      and merge.tickets.any(named => are_merged(earlier, named, b)))
}

// What the findings make of this ticket.
pub spec fn classified(findings: [Finding], ticket: Ticket) -> Classification {
  last = findings.last() else return Classification {
    contract: ticket.contract,
    severity: ticket.severity,
    cause: ticket.cause,
  }

  earlier = findings[..findings.size - 1]
  was = classified(earlier, ticket)
  if last.named().any(named => are_merged(earlier, named, ticket.id)) {
    last.revised(was)
  } else {
    was
  }
}

// These are just the tickets of one incident, and this is what the findings make of each.
pub spec fn is_as_found(
  ids: [Text],
  classification: Classification,
  tickets: [Ticket],
  findings: [Finding],
) -> Bool {
  opaque

  every ticket in tickets {
    if ids.has(ticket.id) {
      classification == classified(findings, ticket) and every other in tickets {
        ids.has(other.id) == are_merged(findings, ticket.id, other.id)
      }
    }
  }
}

internal spec fn Finding.named(self) -> [Text] {
  match self {
    :regrade(regrade) => [regrade.ticket]
    :reattribute(reattribute) => [reattribute.ticket]
    :merge(merge) => merge.tickets
    :vendor_time(period) | :customer_time(period) => [period.ticket]
    :disregard_response(response) => [response.ticket]
  }
}

internal fn Finding.ticket_ids(self) -> List<Text> {
  claim result == @named()

  match self {
    :regrade(regrade) => [regrade.ticket]
    :reattribute(reattribute) => [reattribute.ticket]
    :merge(merge) => merge.tickets
    :vendor_time(period) | :customer_time(period) => [period.ticket]
    :disregard_response(response) => [response.ticket]
  }
}

pub spec fn name_no_ticket_twice(findings: [Finding]) -> Bool {
  opaque

  every finding in findings { are_distinct(finding.named()) }
}

internal spec fn Finding.revised(self, was: Classification) -> Classification {
  match self {
    :regrade(regrade) => Classification { ..was, severity: regrade.severity }
    :reattribute(to) => Classification {
      ..was,
      contract: to.contract else was.contract,
      cause: to.cause else was.cause,
    }
    :merge(merge) => Classification {
      ..was,
      severity: merge.severity,
      cause: merge.cause else was.cause,
    }
    :vendor_time(_) | :customer_time(_) | :disregard_response(_) => was
  }
}

// "With the vendor" is always as the tickets were recorded, and "running" is always as corrected.
pub data Incident {
  classification: Classification,
  timelines: List<Timeline>,   // As they were recorded.
  responses: List<Minute>,     // Those that aren't disregarded.
  vendor_periods: List<Span>,  // Even those that were overridden.
  running: MinuteSet,
} where timelines.size > 0

pub fn Incident.of(
  classification: Classification,
  timelines: [Timeline],
  running: MinuteTree,
  false_answers: FalseAnswers,
) -> Incident {
  Incident {
    classification,
    timelines,
    responses: false_answers.responses_left(timelines),
    vendor_periods: false_answers.vendor_periods_on(timelines),
    running: running.to_set(),
  }
}

pub fn Incident.ticket_ids(self) -> List<Text> { @timelines.map(timeline => timeline.ticket) }

pub fn Incident.start(self) -> Minute {
  claim any timeline in @timelines { result == timeline.reported }
  claim every timeline in @timelines { result <= timeline.reported }

  @timelines.map(timeline => timeline.reported).min() else panic("an incident has a ticket")
}

// The first response on any of the tickets, or the first resolution that counts, if that's earlier.
pub fn Incident.answered(self) -> Minute? {
  claim @is_first_answer(result)

  // Closing a ticket on a service that's still down answers nobody.
  still_down = Tally.of(@vendor_periods)
  (
    @responses + @resolutions_with_no_other_open().filter(minute => still_down.at(minute) == 0)
  ).min()
}

pub spec fn Incident.is_first_answer(self, answer: Minute?) -> Bool {
  (if answer is some(first) { @has_answer_in(first) } else { true }) and every minute: Minute {
    if @has_answer_in(minute) { answer is some(first) and first <= minute }
  }
}

pub spec fn Incident.has_answer_in(self, minute: Minute) -> Bool {
  @responses.has(minute) or (@is_resolved_in(minute) and not covers(@vendor_periods, minute))
}

// A resolution counts only if none of the other tickets is open at the end of its minute.
pub spec fn Incident.is_resolved_in(self, minute: Minute) -> Bool {
  any at, timeline in @timelines {
    timeline.resolutions.has(minute) and not @is_another_open(at, minute)
  }
}

pub spec fn Incident.is_another_open(self, position: Int, minute: Int) -> Bool {
  any at, other in @timelines { at != position and covers(other.open, minute) }
}

fn Incident.resolutions_with_no_other_open(self) -> List<Minute> {
  claim every minute: Minute { result.has(minute) == @is_resolved_in(minute) }

  if @timelines.size == 1 { return @timelines[0].resolutions }
  all_open = Tally.of(@timelines.flat_map(timeline => timeline.open))
  var counted = List<Minute>()
  for at, timeline in @timelines {
    invariant every minute: Minute {
      counted.has(minute) == any done in 0..at {
        @timelines[done].resolutions.has(minute) and not @is_another_open(done, minute)
      }
    }

    // The ticket may itself be open again by the end of the minute, and that doesn't matter.
    own_open = Tally.of(timeline.open)
    prove every minute: Minute {
      (all_open.depth(minute) != own_open.depth(minute)) == @is_another_open(at, minute)
    } by {
      others_add_to_the_count(@timelines, at, minute)
    }

    counted += timeline.resolutions.filter(minute => all_open.at(minute) == own_open.at(minute))
  }

  counted
}

// As recorded, the incident is with the vendor whenever any of its tickets is.
pub spec fn Incident.is_recorded_with_vendor(self, minute: Int) -> Bool {
  any timeline in @timelines { covers(timeline.with_vendor, minute) }
}

pub fn Incident.recorded_with_vendor(self) -> MinuteSet {
  claim every minute: Int {
    covers(result.spans, minute) == @is_recorded_with_vendor(minute)
  }

  MinuteSet.of(@timelines.flat_map(timeline => timeline.with_vendor))
}

// Each of its timelines says what the one ticket with that id does, and no two share an id.
pub spec fn Incident.is_true_to(self, tickets: [Ticket], as_of: Moment) -> Bool {
  are_distinct(ids_of(@timelines))
    and every timeline in @timelines { is_from(timeline, tickets, as_of) }
}

pub spec fn Incident.is_corrected_by(self, findings: [Finding]) -> Bool {
  opaque

  (every minute: Int {
    covers(@running.spans, minute)
      == any timeline in @timelines { is_running(timeline, findings, minute) }
  })
    and (every minute: Int {
      covers(@vendor_periods, minute)
        == any timeline in @timelines { is_in_vendor_time(findings, timeline.ticket, minute) }
    })
    and every minute: Minute {
      @responses.has(minute) == any timeline in @timelines {
        timeline.responses.has(minute) and not is_disregarded(findings, timeline.ticket, minute)
      }
    }
}

pub spec fn is_running(timeline: Timeline, findings: [Finding], minute: Int) -> Bool {
  runs(findings, timeline.ticket, minute, covers(timeline.with_vendor, minute))
}

pub spec fn are_distinct(ids: [Text]) -> Bool {
  opaque

  every j in 0..ids.size {
    every i in 0..j { ids[i] != ids[j] }
  }
}

pub spec fn is_from(timeline: Timeline, tickets: [Ticket], as_of: Moment) -> Bool {
  tickets.any(ticket => ticket.id == timeline.ticket) and every ticket in tickets {
    if ticket.id == timeline.ticket { timeline.is_true_to(ticket, as_of) }
  }
}

pub spec fn ids_of(timelines: [Timeline]) -> [Text] { timelines.map(timeline => timeline.ticket) }

pub spec fn times_listed(timelines: [Timeline], id: Text) -> Int {
  timelines.count(timeline => timeline.ticket == id)
}

// Counting open spans tells whether another ticket is open.
proof fn others_add_to_the_count(timelines: [Timeline], position: Size, minute: Int) {
  spec all = timelines.flat_map(timeline => timeline.open).count(span => span.has(minute))
  spec own = if timelines.get(position) is some(timeline) {
    timeline.open.count(span => span.has(minute))
  } else {
    0
  }

  claim all >= own
  claim (all != own) == any at, other in timelines { at != position and covers(other.open, minute) }

  if timelines.size > 0 {
    others_add_to_the_count(timelines[..timelines.size - 1], position, minute)
  }
}
