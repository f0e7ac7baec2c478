// Applies a review's findings to tickets, and gives the incidents that they really were.
part proofs/incidents

import graph { UnionFind }
import json { Json }
import ./corrections {
  FalseAnswers, are_corrected, correct, corrected, is_disregarded, is_in_vendor_time, runs,
}
import ./minute_tree { MinuteTree }
import ./spans { Minute, MinuteSet, Span, Tally, covers, minute_of }
import ./tickets { Cause, Ticket, Timeline }

pub type Finding =
  | regrade(Regrade)
  | merge(Merge)
  | reattribute(Reattribute)
  | vendor_time(CorrectedPeriod)
  | customer_time(CorrectedPeriod)
  | disregard_response(DisregardResponse)

pub Finding is Json { tag = :member("type") }

pub data Regrade { ticket: Text, severity: Text }

// The cause may be left out if the tickets agree on it.
pub data Merge { tickets: List<Text>, severity: Text, cause: Cause? = none }
  where tickets.size >= 2, "needs at least two tickets"

pub data Reattribute { ticket: Text, cause: Cause? = none, contract: Text? = none }
  where cause is not none or contract is not none, "needs a cause or a contract"

// Once seconds are dropped, it includes `from` and excludes `until`.
pub data CorrectedPeriod { ticket: Text, from: Moment, until: Moment }

internal spec fn CorrectedPeriod.has(self, minute: Int) -> Bool {
  minute_of(@from) <= minute < minute_of(@until)
}

internal fn CorrectedPeriod.span(self) -> Span {
  Span { start: minute_of(@from), end: minute_of(@until) }
}

pub data DisregardResponse { ticket: Text, at: Moment }

pub type FindingError =
  | duplicate_ticket(Text)
  | unknown_ticket(Text)
  | different_contracts(Text, Text)
  | different_causes(Text, Text)
  | named_twice(Text)
  | empty_period(ticket: Text, from: Moment, until: Moment)
  | period_after_review(ticket: Text, until: Moment)
  | period_before_report(ticket: Text, from: Moment)
  | no_such_response(ticket: Text, at: Moment)

pub FindingError is Shown {
  fn text(self) -> Text {
    match self {
      :duplicate_ticket(id) => "ticket {id} is listed twice"
      :unknown_ticket(id) => "a finding names ticket {id}, which isn't listed"
      :different_contracts(a, b) => "can't merge {a} and {b}, which are under different contracts"
      :different_causes(a, b) => "the merge of {a} and {b} needs a cause, since theirs differ"
      :named_twice(id) => "a merge names ticket {id} twice"
      :empty_period(id, from, until) =>
        "a period on ticket {id} is empty: until {until} isn't in a later minute than from {from}"
      :period_after_review(id, until) =>
        "a period on ticket {id} runs until {until}, which is after as_of"
      :period_before_report(id, from) =>
        "a period on ticket {id} runs from {from}, which is before its incident's earliest report"
      :no_such_response(id, at) =>
        "ticket {id} has no responded event to disregard in the minute of {at}"
    }
  }
}

// What decides the terms that an incident is judged by.
pub data Classification { contract: Text, severity: Text, cause: Cause }

// Whether the findings make these two tickets one incident.
pub spec fn are_merged(findings: [Finding], a: Text, b: Text) -> Bool {
  last = findings.last() else return a == b
  earlier = findings[..findings.size - 1]
  are_merged(earlier, a, b)
    or (last is :merge(merge)
      and merge.tickets.any(named => are_merged(earlier, named, a))
      and merge.tickets.any(named => are_merged(earlier, named, b)))
}

// What the findings make of this ticket.
pub spec fn classified(findings: [Finding], ticket: Ticket) -> Classification {
  last = findings.last() else return Classification {
    contract: ticket.contract,
    severity: ticket.severity,
    cause: ticket.cause,
  }

  earlier = findings[..findings.size - 1]
  was = classified(earlier, ticket)
  if last.named().any(named => are_merged(earlier, named, ticket.id)) {
    last.revised(was)
  } else {
    was
  }
}

// These are just the tickets of one incident, and this is what the findings make of each.
pub spec fn is_as_found(
  ids: [Text],
  classification: Classification,
  tickets: [Ticket],
  findings: [Finding],
) -> Bool {
  opaque

  every ticket in tickets {
    if ids.has(ticket.id) {
      classification == classified(findings, ticket) and every other in tickets {
        ids.has(other.id) == are_merged(findings, ticket.id, other.id)
      }
    }
  }
}

spec fn Finding.named(self) -> [Text] {
  match self {
    :regrade(regrade) => [regrade.ticket]
    :reattribute(reattribute) => [reattribute.ticket]
    :merge(merge) => merge.tickets
    :vendor_time(period) | :customer_time(period) => [period.ticket]
    :disregard_response(response) => [response.ticket]
  }
}

fn Finding.ticket_ids(self) -> List<Text> {
  claim result == @named()

  match self {
    :regrade(regrade) => [regrade.ticket]
    :reattribute(reattribute) => [reattribute.ticket]
    :merge(merge) => merge.tickets
    :vendor_time(period) | :customer_time(period) => [period.ticket]
    :disregard_response(response) => [response.ticket]
  }
}

pub spec fn name_no_ticket_twice(findings: [Finding]) -> Bool {
  opaque

  every finding in findings { are_distinct(finding.named()) }
}

spec fn Finding.revised(self, was: Classification) -> Classification {
  match self {
    :regrade(regrade) => Classification { ..was, severity: regrade.severity }
    :reattribute(to) => Classification {
      ..was,
      contract: to.contract else was.contract,
      cause: to.cause else was.cause,
    }
    :merge(merge) => Classification {
      ..was,
      severity: merge.severity,
      cause: merge.cause else was.cause,
    }
    :vendor_time(_) | :customer_time(_) | :disregard_response(_) => was
  }
}

// "With the vendor" is always as the tickets were recorded, and "running" is always as corrected.
pub data Incident {
  classification: Classification,
  timelines: List<Timeline>,   // As they were recorded.
  responses: List<Minute>,     // Those that aren't disregarded.
  vendor_periods: List<Span>,  // Even those that were overridden.
  running: MinuteSet,
} where timelines.size > 0

fn Incident.of(
  classification: Classification,
  timelines: [Timeline],
  running: MinuteTree,
  false_answers: FalseAnswers,
) -> Incident {
  Incident {
    classification,
    timelines,
    responses: false_answers.responses_left(timelines),
    vendor_periods: false_answers.vendor_periods_on(timelines),
    running: running.to_set(),
  }
}

pub fn Incident.ticket_ids(self) -> List<Text> { @timelines.map(timeline => timeline.ticket) }

pub fn Incident.start(self) -> Minute {
  claim any timeline in @timelines { result == timeline.reported }
  claim every timeline in @timelines { result <= timeline.reported }

  @timelines.map(timeline => timeline.reported).min() else panic("an incident has a ticket")
}

// The first response on any of the tickets, or the first resolution that counts, if that's earlier.
pub fn Incident.answered(self) -> Minute? {
  claim @is_first_answer(result)

  // Closing a ticket on a service that's still down answers nobody.
  still_down = Tally.of(@vendor_periods)
  (
    @responses + @resolutions_with_no_other_open().filter(minute => still_down.at(minute) == 0)
  ).min()
}

pub spec fn Incident.is_first_answer(self, answer: Minute?) -> Bool {
  (if answer is some(first) { @has_answer_in(first) } else { true }) and every minute: Minute {
    if @has_answer_in(minute) { answer is some(first) and first <= minute }
  }
}

pub spec fn Incident.has_answer_in(self, minute: Minute) -> Bool {
  @responses.has(minute) or (@is_resolved_in(minute) and not covers(@vendor_periods, minute))
}

// A resolution counts only if none of the other tickets is open at the end of its minute.
pub spec fn Incident.is_resolved_in(self, minute: Minute) -> Bool {
  any at, timeline in @timelines {
    timeline.resolutions.has(minute) and not @is_another_open(at, minute)
  }
}

pub spec fn Incident.is_another_open(self, position: Int, minute: Int) -> Bool {
  any at, other in @timelines { at != position and covers(other.open, minute) }
}

fn Incident.resolutions_with_no_other_open(self) -> List<Minute> {
  claim every minute: Minute { result.has(minute) == @is_resolved_in(minute) }

  if @timelines.size == 1 { return @timelines[0].resolutions }
  all_open = Tally.of(@timelines.flat_map(timeline => timeline.open))
  var counted = List<Minute>()
  for at, timeline in @timelines {
    invariant every minute: Minute {
      counted.has(minute) == any done in 0..at {
        @timelines[done].resolutions.has(minute) and not @is_another_open(done, minute)
      }
    }

    // The ticket may itself be open again by the end of the minute, and that doesn't matter.
    own_open = Tally.of(timeline.open)
    prove every minute: Minute {
      (all_open.depth(minute) != own_open.depth(minute)) == @is_another_open(at, minute)
    } by {
      others_add_to_the_count(@timelines, at, minute)
    }

    counted += timeline.resolutions.filter(minute => all_open.at(minute) == own_open.at(minute))
  }

  counted
}

// As recorded, the incident is with the vendor whenever any of its tickets is.
pub spec fn Incident.is_recorded_with_vendor(self, minute: Int) -> Bool {
  any timeline in @timelines { covers(timeline.with_vendor, minute) }
}

pub fn Incident.recorded_with_vendor(self) -> MinuteSet {
  claim every minute: Int {
    covers(result.spans, minute) == @is_recorded_with_vendor(minute)
  }

  MinuteSet.of(@timelines.flat_map(timeline => timeline.with_vendor))
}

// Each of its timelines says what the one ticket with that id does, and no two share an id.
pub spec fn Incident.is_true_to(self, tickets: [Ticket], as_of: Moment) -> Bool {
  are_distinct(ids_of(@timelines))
    and every timeline in @timelines { is_from(timeline, tickets, as_of) }
}

pub spec fn Incident.is_corrected_by(self, findings: [Finding]) -> Bool {
  opaque

  (every minute: Int {
    covers(@running.spans, minute)
      == any timeline in @timelines { is_running(timeline, findings, minute) }
  })
    and (every minute: Int {
      covers(@vendor_periods, minute)
        == any timeline in @timelines { is_in_vendor_time(findings, timeline.ticket, minute) }
    })
    and every minute: Minute {
      @responses.has(minute) == any timeline in @timelines {
        timeline.responses.has(minute) and not is_disregarded(findings, timeline.ticket, minute)
      }
    }
}

spec fn is_running(timeline: Timeline, findings: [Finding], minute: Int) -> Bool {
  runs(findings, timeline.ticket, minute, covers(timeline.with_vendor, minute))
}

pub spec fn are_distinct(ids: [Text]) -> Bool {
  opaque

  every j in 0..ids.size {
    every i in 0..j { ids[i] != ids[j] }
  }
}

spec fn is_from(timeline: Timeline, tickets: [Ticket], as_of: Moment) -> Bool {
  tickets.any(ticket => ticket.id == timeline.ticket) and every ticket in tickets {
    if ticket.id == timeline.ticket { timeline.is_true_to(ticket, as_of) }
  }
}

pub spec fn ids_of(timelines: [Timeline]) -> [Text] { timelines.map(timeline => timeline.ticket) }

pub spec fn times_listed(timelines: [Timeline], id: Text) -> Int {
  timelines.count(timeline => timeline.ticket == id)
}

// Findings apply in order, and one that names a merged ticket applies to its whole incident.
pub fn rebuild(tickets: [Ticket], findings: [Finding], as_of: Moment) -> List<Incident> {
  // No ticket is lost, and none is in two incidents.
  claim if succeeds {
    every id: Text {
      result.sum(incident => times_listed(incident.timelines, id))
        == tickets.count(ticket => ticket.id == id)
    }
  }

  claim if succeeds {
    every ticket in tickets { tickets.count(other => other.id == ticket.id) == 1 }
  }

  claim if succeeds {
    every incident in result { incident.is_true_to(tickets, as_of) }
  }

  claim if succeeds {
    every incident in result {
      is_as_found(ids_of(incident.timelines), incident.classification, tickets, findings)
    }
  }

  claim if succeeds { name_no_ticket_twice(findings) }
  claim if succeeds {
    every incident in result { incident.is_corrected_by(findings) }
  }

  var groups = Groups.of(tickets)
  recorded = tickets.map(ticket => ticket.timeline(as_of)) catch mistake {
    // A mistake in the findings is reported ahead of one in a ticket's events.
    for finding in findings { groups.apply(finding, tickets, as_of) }
    fail mistake
  }

  var running = recorded.map(timeline => MinuteTree.of(timeline.with_vendor))
  for at, finding in findings {
    invariant every position, ticket in tickets { groups.positions.get(ticket.id) == position }
    invariant every id, _ in groups.positions {
      any timeline in recorded { timeline.ticket == id }
    }

    invariant groups.follow(tickets, findings[..at])
    invariant name_no_ticket_twice(findings[..at])
    invariant groups.run_in(running, recorded, findings[..at])

    spec was = groups
    spec ran = running
    named = finding.ticket_ids()
    parts = groups.leaders(named)
    groups.apply(finding, tickets, as_of)
    correct(edit running, parts, groups.leader(named[0]), finding)
    prove identical(groups.positions, was.positions)
    proof one_more_finding(was, groups, tickets, findings[..at], finding)
    proof one_more_correction(
      was,
      groups,
      ran,
      running,
      tickets,
      recorded,
      parts,
      findings[..at],
      finding,
    )
  }

  spec found = groups
  spec all = recorded
  var led_by = List.filled(tickets.size, List<Timeline>())
  for at, timeline in take recorded {
    invariant every id: Text {
      led_by.sum(timelines => times_listed(timelines, id))
        == tickets[..at].count(done => done.id == id)
    }

    invariant every timelines in led_by {
      every done in timelines { is_from(done, tickets, as_of) }
    }

    invariant groups.classifications == found.classifications
    invariant every position: Size { groups.leader_at(position) == found.leader_at(position) }
    invariant every leader, timelines in led_by {
      every done in timelines { found.leader_of(done.ticket) == leader }
    }

    invariant every done in tickets[..at] {
      led_by.get(found.leader_of(done.id)) is some(timelines) and ids_of(timelines).has(done.id)
    }

    invariant every leader, timelines in led_by {
      every done: Timeline {
        timelines.has(done) == (all[..at].has(done) and found.leader_of(done.ticket) == leader)
      }
    }

    prove timeline.ticket == tickets[at].id
    prove is_from(timeline, tickets, as_of)
    led_by[groups.merged.find(at)].push(timeline)
  }

  prove every ticket in tickets { tickets.count(other => other.id == ticket.id) == 1 }
  false_answers = FalseAnswers.of(findings)
  var incidents = List<Incident>()
  for leader, timelines in led_by {
    invariant every id: Text {
      incidents.sum(incident => times_listed(incident.timelines, id))
        == led_by[..leader].sum(done => times_listed(done, id))
    }

    invariant every incident in incidents { incident.is_true_to(tickets, as_of) }

    invariant every incident in incidents {
      is_as_found(ids_of(incident.timelines), incident.classification, tickets, findings)
    }

    invariant every incident in incidents { incident.is_corrected_by(findings) }

    if timelines.is_empty() { continue }
    classification = groups.classifications[leader]
    proof group_follows_findings(
      found,
      tickets,
      findings,
      ids_of(timelines),
      leader,
      classification,
    )
    prove every id: Text {
      times_listed(timelines, id) <= led_by.sum(group => times_listed(group, id))
    }

    proof listed_once_is_distinct(timelines)
    proof group_is_corrected(found, running, all, findings, leader, timelines)
    rebuilt = Incident.of(classification, timelines, running[leader], false_answers)
    prove rebuilt.is_corrected_by(findings)
    incidents.push(rebuilt)
  }

  incidents
}

// Tickets are known here by their positions. The first ticket of a group is its leader, and the
// leader's classification and start are the group's.
type Groups {
  positions: Map<Text, Size>,
  merged: UnionFind,
  classifications: List<Classification>,
  starts: List<Minute>,
}

fn Groups.of(tickets: [Ticket]) -> Groups {
  claim if succeeds {
    every at, ticket in tickets { result.positions.get(ticket.id) == at }
  }

  claim if succeeds {
    every id, at in result.positions { at < tickets.size and tickets[at].id == id }
  }

  claim if succeeds { result.follow(tickets, []) }

  var positions = Map<Text, Size>()
  for at, ticket in tickets {
    invariant every id, position in positions { position < at and tickets[position].id == id }

    if positions.has(ticket.id) { fail FindingError.duplicate_ticket(ticket.id) }
    positions[ticket.id] = at
  }

  classifications = tickets.map(ticket => Classification {
    contract: ticket.contract,
    severity: ticket.severity,
    cause: ticket.cause,
  })

  starts = tickets.map(ticket => minute_of(ticket.reported_at))
  Groups { positions, merged: UnionFind.new(), classifications, starts }
}

fn Groups.position(self, ticket: Str) -> Size {
  @positions.get(ticket) else fail FindingError.unknown_ticket(ticket)
}

fn Groups.leader(edit self, ticket: Str) -> Size {
  claim identical(@positions, old @positions) and @classifications == old @classifications
  claim every position: Size { @leader_at(position) == (old self).leader_at(position) }
  claim if succeeds {
    @positions.has(ticket) and result == @leader_of(ticket) and @leader_at(result) == result
  }

  @merged.find(@position(ticket))
}

// An unknown ticket is left for `apply` to refuse.
fn Groups.leaders(edit self, ids: [Text]) -> List<Size> {
  claim identical(@positions, old @positions) and @classifications == old @classifications
  claim every position: Size { @leader_at(position) == (old self).leader_at(position) }
  claim every leader: Size {
    result.has(leader) == ids.any(id => @positions.has(id) and (old self).leader_of(id) == leader)
  }

  spec was = self
  var leaders = List<Size>()
  for at, id in ids {
    invariant every position: Size { @leader_at(position) == was.leader_at(position) }
    invariant every leader: Size {
      leaders.has(leader)
        == ids[..at].any(done => @positions.has(done) and was.leader_of(done) == leader)
    }

    if @positions.get(id) is some(position) { leaders.push(@merged.find(position)) }
  }

  leaders
}

fn Groups.apply(edit self, finding: Finding, tickets: [Ticket], as_of: Moment) {
  claim if succeeds {
    @result_from(old self, finding) and are_distinct(finding.named())
  }

  match finding {
    :regrade(regrade) => {
      leader = @leader(regrade.ticket)
      @classifications[leader].severity = regrade.severity
    }
    :reattribute(reattribute) => {
      leader = @leader(reattribute.ticket)
      if reattribute.cause is some(cause) { @classifications[leader].cause = cause }
      if reattribute.contract is some(contract) { @classifications[leader].contract = contract }
    }
    :merge(merge) => @merge(merge)
    :vendor_time(period) | :customer_time(period) => {
      leader = @leader(period.ticket)
      check_period(period, @starts[leader], minute_of(as_of))
    }
    :disregard_response(response) => {
      if not tickets[@position(response.ticket)].has_response_in(minute_of(response.at)) {
        fail FindingError.no_such_response(response.ticket, response.at)
      }
    }
  }
}

fn Groups.merge(edit self, merge: Merge) {
  claim if succeeds {
    @result_from(old self, :merge(merge)) and are_distinct(merge.tickets)
  }

  check_named_once(merge.tickets)
  first = merge.tickets[0]
  first_leader = @leader(first)
  Classification { contract, cause, .. } = copy @classifications[first_leader]
  var start = @starts[first_leader]
  spec was = old self
  for at, other in merge.tickets[1..] {
    spec done = merge.tickets[..at + 1]

    invariant @leader_at(first_leader) == @leader_of(first)
    invariant done.any(id => was.leader_of(id) == @leader_of(first))
    invariant every id in done {
      @positions.has(id)
        and was.classification_of(id) is some(had)
        and had.contract == contract
        and (had.cause == cause or merge.cause is not none)
    }

    invariant every id: Text {
      @leader_of(id) == if was.is_with(done, id) { @leader_of(first) } else { was.leader_of(id) }
    }

    other_leader = @leader(other)
    theirs = @classifications[other_leader]
    if theirs.contract != contract { fail FindingError.different_contracts(first, other) }
    if theirs.cause != cause and merge.cause is none {
      fail FindingError.different_causes(first, other)
    }

    start = min(start, @starts[other_leader])
    _ = @merged.union(first_leader, other_leader)
  }

  leader = @leader(first)
  @starts[leader] = start
  @classifications[leader] = Classification {
    contract,
    severity: merge.severity,
    cause: merge.cause else cause,
  }
}

fn check_period(period: CorrectedPeriod, start: Minute, now: Minute) {
  CorrectedPeriod { ticket, from, until } = period
  if minute_of(until) <= minute_of(from) { fail FindingError.empty_period(ticket, from, until) }
  if minute_of(until) > now { fail FindingError.period_after_review(ticket, until) }
  if minute_of(from) < start { fail FindingError.period_before_report(ticket, from) }
}

fn check_named_once(ids: [Text]) {
  claim succeeds == are_distinct(ids)

  var seen = Set<Text>()
  for at, id in ids {
    invariant every other: Text { seen.has(other) == ids[..at].has(other) }

    if seen.has(id) { fail FindingError.named_twice(id) }
    seen.add(id)
  }
}
