// Applies a review's findings to tickets, and gives the incidents that they really were.
part proofs/grouping

import graph { UnionFind }
import ./corrections { FalseAnswers, are_corrected, correct, corrected }
import ./finding_errors { FindingError }
import ./findings {
  Classification, CorrectedPeriod, Finding, Merge, are_merged, classified, is_as_found,
  name_no_ticket_twice,
}
import ./incidents { Incident, ids_of, is_from, is_running, times_listed }
import ./minute_tree { MinuteTree }
import ./spans { Minute, minute_of }
import ./tickets { Ticket, Timeline, are_distinct }

// Findings apply in order, and one that names a merged ticket applies to its whole incident.
pub fn rebuild(tickets: [Ticket], findings: [Finding], as_of: Moment) -> List<Incident> {
  // No ticket is lost, and none is in two incidents.
  claim if succeeds {
    every id: Text {
      result.sum(incident => times_listed(incident.timelines, id))
        == tickets.count(ticket => ticket.id == id)
    }
  }

  claim if succeeds {
    every ticket in tickets { tickets.count(other => other.id == ticket.id) == 1 }
  }

  claim if succeeds {
    every incident in result { incident.is_true_to(tickets, as_of) }
  }

  claim if succeeds {
    every incident in result {
      is_as_found(ids_of(incident.timelines), incident.classification, tickets, findings)
    }
  }

  claim if succeeds { name_no_ticket_twice(findings) }
  claim if succeeds {
    every incident in result { incident.is_corrected_by(findings) }
  }

  var groups = Groups.of(tickets)
  recorded = tickets.map(ticket => ticket.timeline(as_of)) catch mistake {
    // A mistake in the findings is reported ahead of one in a ticket's events.
    for finding in findings { groups.apply(finding, tickets, as_of) }
    fail mistake
  }

  var running = recorded.map(timeline => MinuteTree.of(timeline.with_vendor))
  for at, finding in findings {
    invariant every position, ticket in tickets { groups.positions.get(ticket.id) == position }
    invariant every id, _ in groups.positions {
      any timeline in recorded { timeline.ticket == id }
    }

    invariant groups.follow(tickets, findings[..at])
    invariant name_no_ticket_twice(findings[..at])
    invariant groups.run_in(running, recorded, findings[..at])

    spec was = groups
    spec ran = running
    named = finding.ticket_ids()
    parts = groups.leaders(named)
    groups.apply(finding, tickets, as_of)
    correct(edit running, parts, groups.leader(named[0]), finding)
    prove identical(groups.positions, was.positions)
    proof one_more_finding(was, groups, tickets, findings[..at], finding)
    proof one_more_correction(
      was,
      groups,
      ran,
      running,
      tickets,
      recorded,
      parts,
      findings[..at],
      finding,
    )
  }

  spec found = groups
  spec all = recorded
  var led_by = List.filled(tickets.size, List<Timeline>())
  for at, timeline in take recorded {
    invariant every id: Text {
      led_by.sum(timelines => times_listed(timelines, id))
        == tickets[..at].count(done => done.id == id)
    }

    invariant every timelines in led_by {
      every done in timelines { is_from(done, tickets, as_of) }
    }

    invariant groups.classifications == found.classifications
    invariant every position: Size { groups.leader_at(position) == found.leader_at(position) }
    invariant every leader, timelines in led_by {
      every done in timelines { found.leader_of(done.ticket) == leader }
    }

    invariant every done in tickets[..at] {
      led_by.get(found.leader_of(done.id)) is some(timelines) and ids_of(timelines).has(done.id)
    }

    invariant every leader, timelines in led_by {
      every done: Timeline {
        timelines.has(done) == (all[..at].has(done) and found.leader_of(done.ticket) == leader)
      }
    }

    prove timeline.ticket == tickets[at].id
    prove is_from(timeline, tickets, as_of)
    led_by[groups.merged.find(at)].push(timeline)
  }

  prove every ticket in tickets { tickets.count(other => other.id == ticket.id) == 1 }
  false_answers = FalseAnswers.of(findings)
  var incidents = List<Incident>()
  for leader, timelines in led_by {
    invariant every id: Text {
      incidents.sum(incident => times_listed(incident.timelines, id))
        == led_by[..leader].sum(done => times_listed(done, id))
    }

    invariant every incident in incidents { incident.is_true_to(tickets, as_of) }

    invariant every incident in incidents {
      is_as_found(ids_of(incident.timelines), incident.classification, tickets, findings)
    }

    invariant every incident in incidents { incident.is_corrected_by(findings) }

    if timelines.is_empty() { continue }
    classification = groups.classifications[leader]
    proof group_follows_findings(
      found,
      tickets,
      findings,
      ids_of(timelines),
      leader,
      classification,
    )
    prove every id: Text {
      times_listed(timelines, id) <= led_by.sum(group => times_listed(group, id))
    }

    proof listed_once_is_distinct(timelines)
    proof group_is_corrected(found, running, all, findings, leader, timelines)
    rebuilt = Incident.of(classification, timelines, running[leader], false_answers)
    prove rebuilt.is_corrected_by(findings)
    incidents.push(rebuilt)
  }

  incidents
}

// Tickets are known here by their positions. The first ticket of a group is its leader, and the
// leader's classification and start are the group's.
type Groups {
  positions: Map<Text, Size>,
  merged: UnionFind,
  classifications: List<Classification>,
  starts: List<Minute>,
}

fn Groups.of(tickets: [Ticket]) -> Groups {
  claim if succeeds {
    every at, ticket in tickets { result.positions.get(ticket.id) == at }
  }

  claim if succeeds {
    every id, at in result.positions { at < tickets.size and tickets[at].id == id }
  }

  claim if succeeds { result.follow(tickets, []) }

  var positions = Map<Text, Size>()
  for at, ticket in tickets {
    invariant every id, position in positions { position < at and tickets[position].id == id }

    if positions.has(ticket.id) { fail FindingError.duplicate_ticket(ticket.id) }
    positions[ticket.id] = at
  }

  classifications = tickets.map(ticket => Classification {
    contract: ticket.contract,
    severity: ticket.severity,
    cause: ticket.cause,
  })

  starts = tickets.map(ticket => minute_of(ticket.reported_at))
  Groups { positions, merged: UnionFind.new(), classifications, starts }
}

fn Groups.position(self, ticket: Str) -> Size {
  @positions.get(ticket) else fail FindingError.unknown_ticket(ticket)
}

fn Groups.leader(edit self, ticket: Str) -> Size {
  claim identical(@positions, old @positions) and @classifications == old @classifications
  claim every position: Size { @leader_at(position) == (old self).leader_at(position) }
  claim if succeeds {
    @positions.has(ticket) and result == @leader_of(ticket) and @leader_at(result) == result
  }

  @merged.find(@position(ticket))
}

// An unknown ticket is left for `apply` to refuse.
fn Groups.leaders(edit self, ids: [Text]) -> List<Size> {
  claim identical(@positions, old @positions) and @classifications == old @classifications
  claim every position: Size { @leader_at(position) == (old self).leader_at(position) }
  claim every leader: Size {
    result.has(leader) == ids.any(id => @positions.has(id) and (old self).leader_of(id) == leader)
  }

  spec was = self
  var leaders = List<Size>()
  for at, id in ids {
    invariant every position: Size { @leader_at(position) == was.leader_at(position) }
    invariant every leader: Size {
      leaders.has(leader)
        == ids[..at].any(done => @positions.has(done) and was.leader_of(done) == leader)
    }

    if @positions.get(id) is some(position) { leaders.push(@merged.find(position)) }
  }

  leaders
}

fn Groups.apply(edit self, finding: Finding, tickets: [Ticket], as_of: Moment) {
  claim if succeeds {
    @result_from(old self, finding) and are_distinct(finding.named())
  }

  match finding {
    :regrade(regrade) => {
      leader = @leader(regrade.ticket)
      @classifications[leader].severity = regrade.severity
    }
    :reattribute(reattribute) => {
      leader = @leader(reattribute.ticket)
      if reattribute.cause is some(cause) { @classifications[leader].cause = cause }
      if reattribute.contract is some(contract) { @classifications[leader].contract = contract }
    }
    :merge(merge) => @merge(merge)
    :vendor_time(period) | :customer_time(period) => {
      leader = @leader(period.ticket)
      check_period(period, @starts[leader], minute_of(as_of))
    }
    :disregard_response(response) => {
      if not tickets[@position(response.ticket)].has_response_in(minute_of(response.at)) {
        fail FindingError.no_such_response(response.ticket, response.at)
      }
    }
  }
}

fn Groups.merge(edit self, merge: Merge) {
  claim if succeeds {
    @result_from(old self, :merge(merge)) and are_distinct(merge.tickets)
  }

  check_named_once(merge.tickets)
  first = merge.tickets[0]
  first_leader = @leader(first)
  Classification { contract, cause, .. } = copy @classifications[first_leader]
  var start = @starts[first_leader]
  spec was = old self
  for at, other in merge.tickets[1..] {
    spec done = merge.tickets[..at + 1]

    invariant @leader_at(first_leader) == @leader_of(first)
    invariant done.any(id => was.leader_of(id) == @leader_of(first))
    invariant every id in done {
      @positions.has(id)
        and was.classification_of(id) is some(had)
        and had.contract == contract
        and (had.cause == cause or merge.cause is not none)
    }

    invariant every id: Text {
      @leader_of(id) == if was.is_with(done, id) { @leader_of(first) } else { was.leader_of(id) }
    }

    other_leader = @leader(other)
    theirs = @classifications[other_leader]
    if theirs.contract != contract { fail FindingError.different_contracts(first, other) }
    if theirs.cause != cause and merge.cause is none {
      fail FindingError.different_causes(first, other)
    }

    start = min(start, @starts[other_leader])
    _ = @merged.union(first_leader, other_leader)
  }

  leader = @leader(first)
  @starts[leader] = start
  @classifications[leader] = Classification {
    contract,
    severity: merge.severity,
    cause: merge.cause else cause,
  }
}

fn check_period(period: CorrectedPeriod, start: Minute, now: Minute) {
  CorrectedPeriod { ticket, from, until } = period
  if minute_of(until) <= minute_of(from) { fail FindingError.empty_period(ticket, from, until) }
  if minute_of(until) > now { fail FindingError.period_after_review(ticket, until) }
  if minute_of(from) < start { fail FindingError.period_before_report(ticket, from) }
}

fn check_named_once(ids: [Text]) {
  claim succeeds == are_distinct(ids)

  var seen = Set<Text>()
  for at, id in ids {
    invariant every other: Text { seen.has(other) == ids[..at].has(other) }

    if seen.has(id) { fail FindingError.named_twice(id) }
    seen.add(id)
  }
}
