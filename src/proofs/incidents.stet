// Shows that the groups in the union-find are the ones that the findings describe, and that
// counting open spans tells whether another ticket is open.
part of incidents

spec fn Groups.leader_at(self, position: Size) -> Size {
  var merged = @merged
  merged.find(position)
}

spec fn Groups.leader_of(self, ticket: Text) -> Size { @leader_at(@positions.get(ticket) else 0) }

spec fn Groups.classification_of(self, ticket: Text) -> Classification? {
  @classifications.get(@leader_of(ticket))
}

spec fn Groups.is_with(self, named: [Text], ticket: Text) -> Bool {
  named.any(other => @leader_of(other) == @leader_of(ticket))
}

spec fn Groups.follow(self, tickets: [Ticket], findings: [Finding]) -> Bool {
  opaque

  are_grouped = every a: Text {
    every b: Text {
      if @positions.has(a) and @positions.has(b) {
        (@leader_of(a) == @leader_of(b)) == are_merged(findings, a, b)
      }
    }
  }

  are_grouped and every ticket in tickets {
    @positions.has(ticket.id) and @classification_of(ticket.id) == classified(findings, ticket)
  }
}

// A finding joins and revises the groups that it names, and leaves the others alone.
spec fn Groups.result_from(self, was: Groups, finding: Finding) -> Bool {
  opaque

  named = finding.named()
  leader = @leader_of(named[0])
  identical(@positions, was.positions)
    and named.all(id => @positions.has(id))
    and named.any(id => was.leader_of(id) == leader)
    and every id: Text {
      if was.is_with(named, id) {
        @leader_of(id) == leader
          and was.classification_of(id) is some(earlier)
          and @classification_of(id) == finding.revised(earlier)
      } else {
        @leader_of(id) == was.leader_of(id) and @classification_of(id) == was.classification_of(id)
      }
    }
}

proof fn one_more_finding(
  was: Groups,
  now: Groups,
  tickets: [Ticket],
  findings: [Finding],
  finding: Finding,
) {
  require was.follow(tickets, findings), now.result_from(was, finding)
  claim now.follow(tickets, findings + [finding])

  prove (findings + [finding])[..findings.size] == findings
  prove every id: Text {
    if was.positions.has(id) {
      was.is_with(finding.named(), id)
        == finding.named().any(named => are_merged(findings, named, id))
    }
  }
}

proof fn group_follows_findings(
  groups: Groups,
  tickets: [Ticket],
  findings: [Finding],
  ids: [Text],
  leader: Size,
  classification: Classification,
) {
  require groups.follow(tickets, findings), groups.classifications.get(leader) == classification
  require every ticket in tickets {
    ids.has(ticket.id) == (groups.leader_of(ticket.id) == leader)
  }

  claim is_as_found(ids, classification, tickets, findings)
}

proof fn listed_once_is_distinct(timelines: [Timeline]) {
  require every timeline in timelines { times_listed(timelines, timeline.ticket) <= 1 }
  claim are_distinct(ids_of(timelines))

  if timelines.size > 0 { listed_once_is_distinct(timelines[..timelines.size - 1]) }
}

proof fn others_add_to_the_count(timelines: [Timeline], position: Size, minute: Int) {
  spec all = timelines.flat_map(timeline => timeline.open).count(span => span.has(minute))
  spec own = if timelines.get(position) is some(timeline) {
    timeline.open.count(span => span.has(minute))
  } else {
    0
  }

  claim all >= own
  claim (all != own) == any at, other in timelines { at != position and covers(other.open, minute) }

  if timelines.size > 0 {
    others_add_to_the_count(timelines[..timelines.size - 1], position, minute)
  }
}
