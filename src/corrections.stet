// What the findings that correct a timeline make of each ticket.
import ./incidents { Finding }
import ./spans { Minute, minute_of }
import ./tickets { Timeline }

// What the findings say answered nobody, by the ticket that they name. Their order doesn't matter.
pub type FalseAnswers { disregarded: Map<Text, Set<Minute>> }

pub fn FalseAnswers.of(findings: [Finding]) -> FalseAnswers {
  var found = FalseAnswers { disregarded: Map() }
  for finding in findings {
    if finding is :disregard_response(response) {
      found.disregarded.get_or_insert(response.ticket, Set()).add(minute_of(response.at))
    }
  }

  found
}

fn FalseAnswers.has_response(self, ticket: Str, minute: Minute) -> Bool {
  @disregarded.get(ticket) is some(minutes) and minutes.has(minute)
}

pub fn FalseAnswers.responses_left(self, timelines: [Timeline]) -> List<Minute> {
  timelines.flat_map(
    timeline => timeline.responses.filter(minute => not @has_response(timeline.ticket, minute))
  )
}
