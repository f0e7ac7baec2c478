// Applies a review's findings to tickets, and gives the incidents that they really were.
part proofs/grouping

import graph { UnionFind }
import ./corrections { FalseAnswers, check_period, check_response }
import ./finding_errors { FindingError }
import ./findings {
  Classification, Finding, Merge, are_merged, check_named_once, classified, is_as_found,
  is_disregarded, is_in_vendor_time, name_no_ticket_twice,
}
import ./incidents { Incident, ids_of, is_running, times_listed }
import ./minute_tree { MinuteTree }
import ./spans { Minute, covers, minute_of }
import ./tickets { Ticket, TicketError, Timeline, are_distinct }

// Findings apply in order, and one that names a merged ticket applies to its whole incident.
pub fn rebuild(tickets: [Ticket], findings: [Finding], as_of: Moment) -> List<Incident> {
  // No ticket is lost, and none is in two incidents.
  claim if succeeds {
    every id: Text {
      result.sum(incident => times_listed(incident.timelines, id))
        == tickets.count(ticket => ticket.id == id)
    }
  }

  claim if succeeds {
    every ticket in tickets { tickets.count(other => other.id == ticket.id) == 1 }
  }

  claim if succeeds {
    every incident in result { incident.is_true_to(tickets, as_of) }
  }

  claim if succeeds {
    every incident in result {
      is_as_found(ids_of(incident.timelines), incident.classification, tickets, findings)
    }
  }

  claim if succeeds { name_no_ticket_twice(findings) }
  claim if succeeds {
    every incident in result { incident.is_corrected_by(findings) }
  }

  positions = find_positions(tickets)

  // A case is refused for its earlier findings ahead of its events (NOTES.md), so a mistake in the
  // events waits until the findings are checked. It still comes ahead of one in this review's own
  // findings, since `recalculate` first rebuilds the incidents without those.
  (recorded, mistake) = read_timelines(tickets, as_of)
  groups = Groups.after(findings, tickets, positions, recorded, as_of)
  if mistake is some(error) { fail error }

  spec found = groups
  spec all = recorded
  incidents = groups.into_incidents(recorded)
  prove every incident in incidents { is_rebuilt(incident, tickets, findings, as_of) } by {
    incident_follows_findings(found, tickets, all, findings, as_of, incident)
  }

  incidents
}

fn find_positions(tickets: [Ticket]) -> Map<Text, Size> {
  claim if succeeds { are_positions_of(result, tickets) }

  var positions = Map<Text, Size>()
  for at, ticket in tickets {
    invariant every id, position in positions { position < at and tickets[position].id == id }

    if positions.has(ticket.id) { fail FindingError.duplicate_ticket(ticket.id) }
    positions[ticket.id] = at
  }

  positions
}

// Stops at the first ticket that has a mistake, and gives that too.
fn read_timelines(tickets: [Ticket], as_of: Moment) -> (List<Timeline>, TicketError?) {
  claim are_read_from(result.0, tickets, as_of)
  claim if result.1 is none { result.0.size == tickets.size }

  var recorded = List<Timeline>()
  recorded.reserve(tickets.size)
  for ticket in tickets {
    timeline = ticket.timeline(as_of) catch mistake { return (recorded, mistake) }
    recorded.push(timeline)
  }

  (recorded, none)
}

// What the findings so far make of some tickets that are one incident.
type Group { classification: Classification, start: Minute, running: MinuteTree }

fn Group.of(ticket: Ticket) -> Group {
  Ticket { contract, severity, cause, .. } = ticket
  Group {
    classification: Classification { contract, severity, cause },
    start: minute_of(ticket.reported_at),
    running: MinuteTree.of([]),
  }
}

// Copying a large group's minutes for each merge would take quadratic time.
fn Group.take_running(edit self) -> MinuteTree { replace(edit @running, MinuteTree.of([])) }

// Tickets are known here by their positions. The first ticket of a group is its leader.
type Groups {
  positions: Map<Text, Size>,
  merged: UnionFind,
  by_leader: List<Group>,  // The entries of tickets that no longer lead are unused.
  false_answers: FalseAnswers,
}

// `recorded` may stop short, since no finding is refused for the minutes in which a ticket runs.
fn Groups.after(
  findings: [Finding],
  tickets: [Ticket],
  take positions: Map<Text, Size>,
  recorded: [Timeline],
  as_of: Moment,
) -> Groups {
  proved require are_positions_of(positions, tickets), are_read_from(recorded, tickets, as_of)
  claim if succeeds { result.index(tickets) and result.follow(tickets, findings) }
  claim if succeeds {
    name_no_ticket_twice(findings) and result.know_false_answers(findings)
  }

  claim if succeeds and recorded.size == tickets.size { result.run_as_found(recorded, findings) }

  var groups = Groups.of(tickets, positions, recorded)
  for at, finding in findings {
    // The groups have the tickets and classifications that the findings so far give them.
    invariant groups.index(tickets) and groups.follow(tickets, findings[..at])
    invariant name_no_ticket_twice(findings[..at]) and groups.know_false_answers(findings[..at])

    // Their minutes are right only if every ticket was read.
    invariant if recorded.size == tickets.size { groups.run_as_found(recorded, findings[..at]) }

    spec was = groups
    groups.apply(finding, tickets, as_of)
    proof one_more_finding(was, groups, tickets, findings[..at], finding)
    proof if recorded.size == tickets.size {
      one_more_correction(was, groups, tickets, recorded, findings[..at], finding)
    }
  }

  groups
}

// Each ticket is a group of its own.
fn Groups.of(tickets: [Ticket], take positions: Map<Text, Size>, recorded: [Timeline]) -> Groups {
  proved require are_positions_of(positions, tickets), have_ids_of(recorded, tickets)
  claim result.index(tickets) and result.follow(tickets, [])
  claim result.know_false_answers([]) and result.run_as_found(recorded, [])

  var by_leader = tickets.map(Group.of)
  for at, timeline in recorded { by_leader[at].running = MinuteTree.of(timeline.with_vendor) }
  Groups { positions, merged: UnionFind.new(), by_leader, false_answers: FalseAnswers.new() }
}

fn Groups.position(self, ticket: Str) -> Size {
  @positions.get(ticket) else fail FindingError.unknown_ticket(ticket)
}

fn Groups.leader(edit self, ticket: Str) -> Size {
  claim identical(@positions, old @positions)
  claim every position: Size { @leader_at(position) == (old self).leader_at(position) }
  claim if succeeds {
    @positions.has(ticket) and result == @leader_of(ticket) and @leader_at(result) == result
  }

  @merged.find(@position(ticket))
}

fn Groups.apply(edit self, finding: Finding, tickets: [Ticket], as_of: Moment) {
  claim if succeeds {
    @result_from(old self, finding) and are_distinct(finding.named())
  }

  claim if succeeds {
    @have_minutes_from(old self, finding) and @have_false_answers_from(old self, finding)
  }

  match finding {
    :regrade(regrade) => {
      leader = @leader(regrade.ticket)
      @by_leader[leader].classification.severity = regrade.severity
    }
    :reattribute(reattribute) => {
      leader = @leader(reattribute.ticket)
      edit classification = @by_leader[leader].classification
      if reattribute.cause is some(cause) { classification.cause = cause }
      if reattribute.contract is some(contract) { classification.contract = contract }
    }
    :merge(merge) => @merge(merge)
    :vendor_time(period) => {
      leader = @leader(period.ticket)
      check_period(period, @by_leader[leader].start, minute_of(as_of))
      @by_leader[leader].running.add(period.span())
      @false_answers.add_vendor_time(period)
    }
    :customer_time(period) => {
      leader = @leader(period.ticket)
      check_period(period, @by_leader[leader].start, minute_of(as_of))
      @by_leader[leader].running.remove(period.span())
    }
    :disregard_response(response) => {
      check_response(response, tickets[@position(response.ticket)])
      @false_answers.add_response(response)
    }
  }
}

fn Groups.merge(edit self, merge: Merge) {
  claim if succeeds {
    @result_from(old self, :merge(merge)) and are_distinct(merge.tickets)
  }

  claim if succeeds { @have_minutes_from(old self, :merge(merge)) }

  check_named_once(merge.tickets)
  first = merge.tickets[0]
  first_leader = @leader(first)
  Classification { contract, cause, .. } = copy @by_leader[first_leader].classification
  var start = @by_leader[first_leader].start, running = @by_leader[first_leader].take_running()
  spec was = old self
  for at, other in merge.tickets[1..] {
    spec done = merge.tickets[..at + 1]

    invariant @leader_at(first_leader) == @leader_of(first)
    invariant done.any(id => was.leader_of(id) == @leader_of(first))
    invariant every id in done {
      @positions.has(id)
        and was.classification_of(id) is some(had)
        and had.contract == contract
        and (had.cause == cause or merge.cause is not none)
    }

    invariant every id: Text {
      @leader_of(id) == if was.is_with(done, id) { @leader_of(first) } else { was.leader_of(id) }
    }

    invariant @gave_up_minutes(was, done)
    invariant every minute: Int {
      running.has(minute) == done.any(id => was.run_in(id, minute))
    }

    other_leader = @leader(other)
    theirs = @by_leader[other_leader].classification
    if theirs.contract != contract { fail FindingError.different_contracts(first, other) }
    if theirs.cause != cause and merge.cause is none {
      fail FindingError.different_causes(first, other)
    }

    start = min(start, @by_leader[other_leader].start)
    running = running.union(@by_leader[other_leader].take_running())
    _ = @merged.union(first_leader, other_leader)
  }

  leader = @leader(first)
  classification = Classification {
    contract,
    severity: merge.severity,
    cause: merge.cause else cause,
  }

  @by_leader[leader] = Group { classification, start, running }
}

// The incidents, and the tickets of each, are in the order in which the tickets were listed.
fn Groups.into_incidents(take self, take recorded: List<Timeline>) -> List<Incident> {
  proved require every at, timeline in recorded { @positions.get(timeline.ticket) == at }
  claim every incident in result { (old self).give(incident, old recorded) }
  claim every id: Text {
    result.sum(incident => times_listed(incident.timelines, id)) == times_listed(old recorded, id)
  }

  spec found = self
  spec all = recorded
  members = @members_by_leader(recorded)
  spec gathered = members
  var incidents = List<Incident>()
  for leader, timelines in take members {
    invariant every id: Text {
      incidents.sum(incident => times_listed(incident.timelines, id))
        == gathered[..leader].sum(done => times_listed(done, id))
    }

    if timelines.is_empty() { continue }
    group = @by_leader[leader]
    rebuilt = Incident.of(group.classification, timelines, group.running, @false_answers)
    prove found.give(rebuilt, all)
    incidents.push(rebuilt)
  }

  incidents
}

// Puts each ticket's timeline in the list at its leader's position.
fn Groups.members_by_leader(edit self, take recorded: List<Timeline>) -> List<List<Timeline>> {
  proved require every at, timeline in recorded { @positions.get(timeline.ticket) == at }
  claim every leader, timelines in result { timelines == (old self).led_by(leader, old recorded) }
  claim every id: Text {
    result.sum(timelines => times_listed(timelines, id)) == times_listed(old recorded, id)
  }

  spec was = self
  spec all = recorded
  var members = List.filled(recorded.size, List<Timeline>())
  for at, timeline in take recorded {
    invariant every position: Size { @leader_at(position) == was.leader_at(position) }
    invariant every leader, timelines in members { timelines == was.led_by(leader, all[..at]) }
    invariant every id: Text {
      members.sum(timelines => times_listed(timelines, id)) == times_listed(all[..at], id)
    }

    members[@merged.find(at)].push(timeline)
  }

  members
}
