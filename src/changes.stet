// Finds the incidents that a review changed.
import ./clocks { TimedIncident }
import ./incidents { Incident, ids_of }
import ./spans { Span }
import ./tickets { are_distinct }

// A contract's incidents, either before or after the review. The rebuilt ones have the minutes in
// which they run, and the timed ones have their figures, in another order.
pub data Side { rebuilt: [Incident], timed: [TimedIncident] }

// An incident is unchanged if both sides have it with the same figures, and in the same minutes.
pub spec fn is_unchanged(incident: TimedIncident, before: Side, after: Side) -> Bool {
  before.timed.has(incident)
    and after.timed.has(incident)
    and has_same_minutes(incident.tickets, before.rebuilt, after.rebuilt)
}

pub spec fn has_same_minutes(ids: [Text], before: [Incident], after: [Incident]) -> Bool {
  any was in before {
    ids_of(was.timelines) == ids and any now in after {
      ids_of(now.timelines) == ids and was.running.spans == now.running.spans
    }
  }
}

// Gives all the tickets of the changed incidents as they were, and then as they are, each once.
pub fn changed_tickets(before: Side, after: Side) -> List<Text> {
  claim are_distinct(result)
  claim every id: Text {
    result.has(id) == any incident in before.timed + after.timed {
      incident.tickets.has(id) and not is_unchanged(incident, before, after)
    }
  }

  unchanged = find_unchanged(before, after)
  changed = tickets_outside(unchanged, before.timed) + tickets_outside(unchanged, after.timed)
  Set.of(changed).into_list()
}

fn tickets_outside(unchanged: Set<read TimedIncident>, incidents: [TimedIncident]) -> List<Text> {
  claim every id: Text {
    result.has(id)
      == any incident in incidents { incident.tickets.has(id) and not unchanged.has(incident) }
  }

  incidents.flat_map(incident => if unchanged.has(incident) {
    List<Text>()
  } else {
    incident.tickets
  })
}

fn find_unchanged(before: Side, after: Side) -> Set<read TimedIncident> {
  claim every incident: TimedIncident {
    result.has(incident) == is_unchanged(incident, before, after)
  }

  same_minutes = find_same_minutes(before.rebuilt, after.rebuilt)
  var candidates = Set<read TimedIncident>(), unchanged = Set<read TimedIncident>()
  for at, incident in after.timed {
    invariant every one: TimedIncident {
      candidates.has(one) == (after.timed[..at].has(one) and same_minutes.has(one.tickets))
    }

    if same_minutes.has(incident.tickets) { candidates.put(incident) }
  }

  for at, incident in before.timed {
    invariant every one: TimedIncident {
      unchanged.has(one) == (before.timed[..at].has(one) and candidates.has(one))
    }

    if candidates.has(incident) { unchanged.put(incident) }
  }

  unchanged
}

// Gives the tickets of each incident that runs in the same minutes before and after the review.
fn find_same_minutes(before: [Incident], after: [Incident]) -> Set<List<Text>> {
  claim every ids: List<Text> { result.has(ids) == has_same_minutes(ids, before, after) }

  runs_now = Set.of(after.map(tickets_and_minutes))
  var found = Set<List<Text>>()
  for at, incident in before {
    invariant every ids: List<Text> { found.has(ids) == has_same_minutes(ids, before[..at], after) }

    ran = tickets_and_minutes(incident)
    if runs_now.has(ran) { found.put(ran.0) }
  }

  found
}

fn tickets_and_minutes(incident: Incident) -> (List<Text>, [Span]) {
  (incident.ticket_ids(), incident.running.spans[..])
}
