// Finds the incidents that a review changed.
import ./clocks { TimedIncident }

// Gives the tickets of the changed incidents as they were, and then as they are, each once.
pub fn changed_tickets(before: [TimedIncident], after: [TimedIncident]) -> List<Text> {
  unchanged = Set.of(before).intersection(Set.of(after))
  Set.of(tickets_outside(unchanged, before) + tickets_outside(unchanged, after)).into_list()
}

fn tickets_outside(unchanged: Set<TimedIncident>, incidents: [TimedIncident]) -> List<Text> {
  incidents.flat_map(incident => if unchanged.has(incident) {
    List<Text>()
  } else {
    incident.tickets
  })
}
