// Shows that the groups in the union-find are the ones that the findings describe.
part of grouping

spec fn Groups.leader_at(self, position: Size) -> Size {
  var merged = @merged
  merged.find(position)
}

spec fn Groups.leader_of(self, ticket: Text) -> Size { @leader_at(@positions.get(ticket) else 0) }

spec fn Groups.classification_of(self, ticket: Text) -> Classification? {
  @classifications.get(@leader_of(ticket))
}

spec fn Groups.is_with(self, named: [Text], ticket: Text) -> Bool {
  named.any(other => @leader_of(other) == @leader_of(ticket))
}

spec fn Groups.follow(self, tickets: [Ticket], findings: [Finding]) -> Bool {
  opaque

  are_grouped = every a: Text {
    every b: Text {
      if @positions.has(a) and @positions.has(b) {
        (@leader_of(a) == @leader_of(b)) == are_merged(findings, a, b)
      }
    }
  }

  are_grouped and every ticket in tickets {
    @positions.has(ticket.id) and @classification_of(ticket.id) == classified(findings, ticket)
  }
}

// A finding joins and revises the groups that it names, and leaves the others alone.
spec fn Groups.result_from(self, was: Groups, finding: Finding) -> Bool {
  opaque

  named = finding.named()
  leader = @leader_of(named[0])
  identical(@positions, was.positions)
    and named.all(id => @positions.has(id))
    and named.any(id => was.leader_of(id) == leader)
    and every id: Text {
      if was.is_with(named, id) {
        @leader_of(id) == leader
          and @classification_of(id) == was.classification_of(id).map(had => finding.revised(had))
      } else {
        @leader_of(id) == was.leader_of(id) and @classification_of(id) == was.classification_of(id)
      }
    }
}

proof fn one_more_finding(
  was: Groups,
  now: Groups,
  tickets: [Ticket],
  findings: [Finding],
  finding: Finding,
) {
  require was.follow(tickets, findings), now.result_from(was, finding)
  claim now.follow(tickets, findings + [finding])

  prove (findings + [finding])[..findings.size] == findings
  prove every id: Text {
    if was.positions.has(id) {
      was.is_with(finding.named(), id)
        == finding.named().any(named => are_merged(findings, named, id))
    }
  }
}

spec fn Groups.has_running(
  self,
  leader: Int,
  timelines: [Timeline],
  findings: [Finding],
  minute: Int,
) -> Bool {
  opaque

  any timeline in timelines {
    @leader_of(timeline.ticket) == leader and is_running(timeline, findings, minute)
  }
}

// Each leader has the minutes in which the findings leave a ticket of its group running.
spec fn Groups.run_in(
  self,
  running: [MinuteTree],
  timelines: [Timeline],
  findings: [Finding],
) -> Bool {
  opaque

  have_places = every timeline in timelines {
    @positions.has(timeline.ticket) and @leader_of(timeline.ticket) < running.size
  }

  have_places and every leader, minutes in running {
    every minute: Int {
      minutes.has(minute) == @has_running(leader, timelines, findings, minute)
    }
  }
}

proof fn one_more_correction(
  was: Groups,
  now: Groups,
  ran: [MinuteTree],
  running: [MinuteTree],
  tickets: [Ticket],
  timelines: [Timeline],
  parts: [Size],
  findings: [Finding],
  finding: Finding,
) {
  require was.follow(tickets, findings), now.result_from(was, finding)
  require every id, _ in was.positions {
    any timeline in timelines { timeline.ticket == id }
  }

  require was.run_in(ran, timelines, findings)
  require every part: Size {
    parts.has(part) == finding.named().any(id => was.leader_of(id) == part)
  }

  require now.leader_of(finding.named()[0]) < running.size
  require are_corrected(ran, running, parts, now.leader_of(finding.named()[0]), finding)
  claim now.run_in(running, timelines, findings + [finding])

  spec named = finding.named()
  spec leader = now.leader_of(named[0])
  prove any timeline in timelines { timeline.ticket == named[0] }
  prove parts.has(leader) and running.size == ran.size
  prove every id: Text {
    now.leader_of(id) == if parts.has(was.leader_of(id)) { leader } else { was.leader_of(id) }
  }

  prove every at, minutes in running {
    every minute: Int {
      minutes.has(minute) == now.has_running(at, timelines, findings + [finding], minute)
    }
  } by {
    parts_add_up(was, now, timelines, parts, leader, findings, finding, at, minute)
  }
}

proof fn parts_add_up(
  was: Groups,
  now: Groups,
  timelines: [Timeline],
  parts: [Size],
  leader: Size,
  findings: [Finding],
  finding: Finding,
  at: Int,
  minute: Int,
) {
  require parts.has(leader), any timeline in timelines { parts.has(was.leader_of(timeline.ticket)) }
  require every timeline in timelines {
    id = timeline.ticket
    ran = is_running(timeline, findings, minute)
    if parts.has(was.leader_of(id)) {
      now.leader_of(id) == leader
        and is_running(timeline, findings + [finding], minute) == corrected(finding, minute, ran)
    } else {
      now.leader_of(id) == was.leader_of(id)
        and is_running(timeline, findings + [finding], minute) == ran
    }
  }

  claim now.has_running(at, timelines, findings + [finding], minute)
    == if at == leader {
      corrected(
        finding,
        minute,
        parts.any(part => was.has_running(part, timelines, findings, minute)),
      )
    } else {
      not parts.any(part => part == at) and was.has_running(at, timelines, findings, minute)
    }
}

proof fn group_follows_findings(
  groups: Groups,
  tickets: [Ticket],
  findings: [Finding],
  ids: [Text],
  leader: Size,
  classification: Classification,
) {
  require groups.follow(tickets, findings), groups.classifications.get(leader) == classification
  require every ticket in tickets {
    ids.has(ticket.id) == (groups.leader_of(ticket.id) == leader)
  }

  claim is_as_found(ids, classification, tickets, findings)
}

proof fn group_is_corrected(
  groups: Groups,
  running: [MinuteTree],
  recorded: [Timeline],
  findings: [Finding],
  leader: Size,
  members: [Timeline],
) {
  require groups.run_in(running, recorded, findings), leader < running.size
  require every timeline: Timeline {
    members.has(timeline)
      == (recorded.has(timeline) and groups.leader_of(timeline.ticket) == leader)
  }

  claim every minute: Int {
    running[leader].has(minute)
      == any timeline in members { is_running(timeline, findings, minute) }
  }
}

proof fn listed_once_is_distinct(timelines: [Timeline]) {
  require every timeline in timelines { times_listed(timelines, timeline.ticket) <= 1 }
  claim are_distinct(ids_of(timelines))

  if timelines.size > 0 { listed_once_is_distinct(timelines[..timelines.size - 1]) }
}
