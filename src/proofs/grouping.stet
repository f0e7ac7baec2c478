// Shows that the groups in the union-find are the ones that the findings describe.
part of grouping

// There may be fewer timelines than tickets.
spec fn have_ids_of(timelines: [Timeline], tickets: [Ticket]) -> Bool {
  timelines.size <= tickets.size
    and every at, timeline in timelines { timeline.ticket == tickets[at].id }
}

spec fn are_read_from(timelines: [Timeline], tickets: [Ticket], as_of: Moment) -> Bool {
  have_ids_of(timelines, tickets)
    and every at, timeline in timelines { timeline.is_true_to(tickets[at], as_of) }
}

spec fn are_positions_of(positions: Map<Text, Size>, tickets: [Ticket]) -> Bool {
  (every at, ticket in tickets { positions.get(ticket.id) == at })
    and every id, at in positions { at < tickets.size and tickets[at].id == id }
}

spec fn Groups.index(self, tickets: [Ticket]) -> Bool { are_positions_of(@positions, tickets) }

spec fn Groups.leader_at(self, position: Size) -> Size {
  var merged = @merged
  merged.find(position)
}

spec fn Groups.leader_of(self, ticket: Text) -> Size { @leader_at(@positions.get(ticket) else 0) }

spec fn Groups.classification_of(self, ticket: Text) -> Classification? {
  @by_leader.get(@leader_of(ticket))?.classification
}

spec fn Groups.run_in(self, ticket: Text, minute: Int) -> Bool {
  @by_leader.get(@leader_of(ticket)) is some(group) and group.running.has(minute)
}

spec fn Groups.is_with(self, named: [Text], ticket: Text) -> Bool {
  named.any(other => @leader_of(other) == @leader_of(ticket))
}

spec fn Groups.follow(self, tickets: [Ticket], findings: [Finding]) -> Bool {
  opaque

  are_grouped = every a: Text {
    every b: Text {
      if @positions.has(a) and @positions.has(b) {
        (@leader_of(a) == @leader_of(b)) == are_merged(findings, a, b)
      }
    }
  }

  are_grouped and every ticket in tickets {
    @positions.has(ticket.id) and @classification_of(ticket.id) == classified(findings, ticket)
  }
}

// A finding joins and revises the groups that it names, and leaves the others alone.
spec fn Groups.result_from(self, was: Groups, finding: Finding) -> Bool {
  opaque

  named = finding.named()
  leader = @leader_of(named[0])
  identical(@positions, was.positions)
    and named.all(id => @positions.has(id))
    and named.any(id => was.leader_of(id) == leader)
    and every id: Text {
      if was.is_with(named, id) {
        @leader_of(id) == leader
          and @classification_of(id) == was.classification_of(id).map(had => finding.revised(had))
      } else {
        @leader_of(id) == was.leader_of(id) and @classification_of(id) == was.classification_of(id)
      }
    }
}

proof fn one_more_finding(
  was: Groups,
  now: Groups,
  tickets: [Ticket],
  findings: [Finding],
  finding: Finding,
) {
  require was.follow(tickets, findings), now.result_from(was, finding)
  claim now.follow(tickets, findings + [finding])

  prove (findings + [finding])[..findings.size] == findings
  prove every id: Text {
    if was.positions.has(id) {
      was.is_with(finding.named(), id)
        == finding.named().any(named => are_merged(findings, named, id))
    }
  }
}

spec fn Groups.has_running(
  self,
  leader: Int,
  timelines: [Timeline],
  findings: [Finding],
  minute: Int,
) -> Bool {
  opaque

  any timeline in timelines {
    @leader_of(timeline.ticket) == leader and is_running(timeline, findings, minute)
  }
}

// Each group has the minutes in which the findings leave one of its tickets running.
spec fn Groups.run_as_found(self, timelines: [Timeline], findings: [Finding]) -> Bool {
  opaque

  every timeline in timelines {
    every minute: Int {
      @run_in(timeline.ticket, minute)
        == @has_running(@leader_of(timeline.ticket), timelines, findings, minute)
    }
  }
}

spec fn corrected(finding: Finding, minute: Int, was_running: Bool) -> Bool {
  match finding {
    :vendor_time(period) => was_running or period.has(minute)
    :customer_time(period) => was_running and not period.has(minute)
    else => was_running
  }
}

// A finding pools and corrects the minutes of the groups that it names, and no others change.
spec fn Groups.have_minutes_from(self, was: Groups, finding: Finding) -> Bool {
  opaque

  named = finding.named()
  every id: Text {
    every minute: Int {
      @run_in(id, minute)
        == if was.is_with(named, id) {
          corrected(finding, minute, named.any(part => was.run_in(part, minute)))
        } else {
          was.run_in(id, minute)
        }
    }
  }
}

// Partway through a merge, these tickets' groups have lost their minutes, and that's all.
spec fn Groups.gave_up_minutes(self, was: Groups, ids: [Text]) -> Bool {
  @by_leader.size == was.by_leader.size and every at, group in @by_leader {
    group.classification == was.by_leader[at].classification and every minute: Int {
      group.running.has(minute)
        == (was.by_leader[at].running.has(minute) and not ids.any(id => was.leader_of(id) == at))
    }
  }
}

proof fn one_more_correction(
  was: Groups,
  now: Groups,
  tickets: [Ticket],
  timelines: [Timeline],
  findings: [Finding],
  finding: Finding,
) {
  require was.index(tickets), have_ids_of(timelines, tickets), timelines.size == tickets.size
  require was.follow(tickets, findings), now.result_from(was, finding)
  require was.run_as_found(timelines, findings), now.have_minutes_from(was, finding)
  claim now.run_as_found(timelines, findings + [finding])

  spec named = finding.named()
  prove every id in named {
    any timeline in timelines { timeline.ticket == id }
  }

  prove every timeline in timelines {
    every minute: Int {
      now.run_in(timeline.ticket, minute)
        == now.has_running(now.leader_of(timeline.ticket), timelines, findings + [finding], minute)
    }
  } by {
    parts_add_up(was, now, timelines, findings, finding, timeline, minute)
  }
}

proof fn parts_add_up(
  was: Groups,
  now: Groups,
  timelines: [Timeline],
  findings: [Finding],
  finding: Finding,
  member: Timeline,
  minute: Int,
) {
  spec named = finding.named()

  require timelines.has(member), now.result_from(was, finding)
  require every timeline in timelines {
    ran = is_running(timeline, findings, minute)
    is_running(timeline, findings + [finding], minute)
      == if was.is_with(named, timeline.ticket) { corrected(finding, minute, ran) } else { ran }
  }

  claim now.has_running(now.leader_of(member.ticket), timelines, findings + [finding], minute)
    == if was.is_with(named, member.ticket) {
      corrected(
        finding,
        minute,
        named.any(part => was.has_running(was.leader_of(part), timelines, findings, minute)),
      )
    } else {
      was.has_running(was.leader_of(member.ticket), timelines, findings, minute)
    }
}

spec fn Groups.know_false_answers(self, findings: [Finding]) -> Bool {
  opaque

  every id: Text {
    (every minute: Minute {
      @false_answers.has_response(id, minute) == is_disregarded(findings, id, minute)
    })
      and every minute: Int {
        @false_answers.has_vendor_time(id, minute) == is_in_vendor_time(findings, id, minute)
      }
  }
}

spec fn Groups.have_false_answers_from(self, was: Groups, finding: Finding) -> Bool {
  opaque

  every id: Text {
    (every minute: Minute {
      @false_answers.has_response(id, minute)
        == (was.false_answers.has_response(id, minute) or is_disregarded([finding], id, minute))
    })
      and every minute: Int {
        @false_answers.has_vendor_time(id, minute)
          == (was.false_answers.has_vendor_time(id, minute)
            or is_in_vendor_time([finding], id, minute))
      }
  }
}

spec fn Groups.led_by(self, leader: Int, timelines: [Timeline]) -> [Timeline] {
  timelines.filter(timeline => @leader_of(timeline.ticket) == leader)
}

// The incident has just one group's timelines, and what the groups hold for them.
spec fn Groups.give(self, incident: Incident, recorded: [Timeline]) -> Bool {
  opaque

  leader = @leader_of(incident.timelines[0].ticket)
  group = @by_leader.get(leader) else return false
  incident.timelines == @led_by(leader, recorded)
    and incident.classification == group.classification
    and (every minute: Int {
      covers(incident.running.spans, minute) == group.running.has(minute)
    })
    and (every minute: Int {
      covers(incident.vendor_periods, minute) == any timeline in incident.timelines {
        @false_answers.has_vendor_time(timeline.ticket, minute)
      }
    })
    and every minute: Minute {
      incident.responses.has(minute) == any timeline in incident.timelines {
        timeline.responses.has(minute) and not @false_answers.has_response(timeline.ticket, minute)
      }
    }
}

// All that `rebuild` claims of each incident.
spec fn is_rebuilt(
  incident: Incident,
  tickets: [Ticket],
  findings: [Finding],
  as_of: Moment,
) -> Bool {
  incident.is_true_to(tickets, as_of)
    and is_as_found(ids_of(incident.timelines), incident.classification, tickets, findings)
    and incident.is_corrected_by(findings)
}

proof fn incident_follows_findings(
  groups: Groups,
  tickets: [Ticket],
  recorded: [Timeline],
  findings: [Finding],
  as_of: Moment,
  incident: Incident,
) {
  require are_read_from(recorded, tickets, as_of), recorded.size == tickets.size
  require groups.index(tickets), groups.follow(tickets, findings)
  require groups.run_as_found(recorded, findings), groups.know_false_answers(findings)
  require groups.give(incident, recorded)
  claim is_rebuilt(incident, tickets, findings, as_of)

  group_is_true_to_tickets(groups, tickets, recorded, as_of, incident)
  group_follows_findings(groups, tickets, recorded, findings, incident)
  group_is_corrected(groups, recorded, findings, incident)
}

proof fn group_is_true_to_tickets(
  groups: Groups,
  tickets: [Ticket],
  recorded: [Timeline],
  as_of: Moment,
  incident: Incident,
) {
  require are_read_from(recorded, tickets, as_of), recorded.size == tickets.size
  require groups.index(tickets), groups.give(incident, recorded)
  claim incident.is_true_to(tickets, as_of)

  each_ticket_is_listed_once(groups, tickets, recorded)
  prove every id: Text {
    times_listed(incident.timelines, id) <= times_listed(recorded, id)
  }

  listed_once_is_distinct(incident.timelines)
}

proof fn group_follows_findings(
  groups: Groups,
  tickets: [Ticket],
  recorded: [Timeline],
  findings: [Finding],
  incident: Incident,
) {
  require have_ids_of(recorded, tickets), recorded.size == tickets.size
  require groups.follow(tickets, findings), groups.give(incident, recorded)
  claim is_as_found(ids_of(incident.timelines), incident.classification, tickets, findings)

  prove every at, ticket in tickets {
    recorded[at].ticket == ticket.id
      and ids_of(incident.timelines).has(ticket.id)
        == (groups.leader_of(ticket.id) == groups.leader_of(incident.timelines[0].ticket))
  }
}

proof fn group_is_corrected(
  groups: Groups,
  recorded: [Timeline],
  findings: [Finding],
  incident: Incident,
) {
  require groups.run_as_found(recorded, findings), groups.know_false_answers(findings)
  require groups.give(incident, recorded)
  claim incident.is_corrected_by(findings)

  spec leader = groups.leader_of(incident.timelines[0].ticket)
  prove every minute: Int {
    groups.has_running(leader, recorded, findings, minute)
      == any timeline in incident.timelines { is_running(timeline, findings, minute) }
  }
}

proof fn each_ticket_is_listed_once(groups: Groups, tickets: [Ticket], recorded: [Timeline]) {
  require groups.index(tickets), have_ids_of(recorded, tickets), recorded.size == tickets.size
  claim every id: Text {
    times_listed(recorded, id) == tickets.count(ticket => ticket.id == id)
  }

  claim every ticket in tickets { tickets.count(other => other.id == ticket.id) == 1 }
}

proof fn listed_once_is_distinct(timelines: [Timeline]) {
  require every timeline in timelines { times_listed(timelines, timeline.ticket) <= 1 }
  claim are_distinct(ids_of(timelines))

  if timelines.size > 0 { listed_once_is_distinct(timelines[..timelines.size - 1]) }
}
