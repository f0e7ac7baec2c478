// Finds the incidents that a review changed.
import ./clocks { TimedIncident }
import ./incidents { Incident, are_distinct, ids_of }
import ./spans { Span }

// Gives the tickets of each incident that runs in the same minutes before and after the review.
pub fn find_unmoved(before: [Incident], after: [Incident]) -> Set<List<Text>> {
  claim every ids: List<Text> { result.has(ids) == is_unmoved(ids, before, after) }

  runs_now = Set.of(after.map(tickets_and_minutes))
  var unmoved = Set<List<Text>>()
  for at, incident in before {
    invariant every ids: List<Text> { unmoved.has(ids) == is_unmoved(ids, before[..at], after) }

    ran = tickets_and_minutes(incident)
    if runs_now.has(ran) { unmoved.put(ran.0) }
  }

  unmoved
}

fn tickets_and_minutes(incident: Incident) -> (List<Text>, [Span]) {
  (incident.ticket_ids(), incident.running.spans[..])
}

pub spec fn is_unmoved(ids: [Text], before: [Incident], after: [Incident]) -> Bool {
  any was in before {
    ids_of(was.timelines) == ids and any now in after {
      ids_of(now.timelines) == ids and was.running.spans == now.running.spans
    }
  }
}

// Gives the tickets of the changed incidents as they were, and then as they are, each once.
pub fn changed_tickets(
  before: [TimedIncident],
  after: [TimedIncident],
  unmoved: Set<List<Text>>,
) -> List<Text> {
  claim are_distinct(result)
  claim every id: Text {
    result.has(id) == any incident in before + after {
      incident.tickets.has(id)
        and not (before.has(incident) and after.has(incident) and unmoved.has(incident.tickets))
    }
  }

  unchanged = find_unchanged(before, after, unmoved)
  Set.of(tickets_outside(unchanged, before) + tickets_outside(unchanged, after)).into_list()
}

fn tickets_outside(unchanged: Set<read TimedIncident>, incidents: [TimedIncident]) -> List<Text> {
  claim every id: Text {
    result.has(id)
      == any incident in incidents { incident.tickets.has(id) and not unchanged.has(incident) }
  }

  incidents.flat_map(incident => if unchanged.has(incident) {
    List<Text>()
  } else {
    incident.tickets
  })
}

fn find_unchanged(
  before: [TimedIncident],
  after: [TimedIncident],
  unmoved: Set<List<Text>>,
) -> Set<read TimedIncident> {
  claim every incident: TimedIncident {
    result.has(incident)
      == (before.has(incident) and after.has(incident) and unmoved.has(incident.tickets))
  }

  var candidates = Set<read TimedIncident>(), unchanged = Set<read TimedIncident>()
  for at, incident in after {
    invariant every one: TimedIncident {
      candidates.has(one) == (after[..at].has(one) and unmoved.has(one.tickets))
    }

    if unmoved.has(incident.tickets) { candidates.put(incident) }
  }

  for at, incident in before {
    invariant every one: TimedIncident {
      unchanged.has(one) == (before[..at].has(one) and candidates.has(one))
    }

    if candidates.has(incident) { unchanged.put(incident) }
  }

  unchanged
}
