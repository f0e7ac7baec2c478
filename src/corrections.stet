// What the findings that correct a timeline make of each incident.
import ./incidents { Finding }
import ./minute_tree { MinuteTree }
import ./spans { Minute, Span, minute_of }
import ./tickets { Timeline }

// `running` has the minutes in which each incident runs, at its leader's position. The finding
// names the incidents that `parts` led, which are now the one that `leader` leads.
pub fn correct(edit running: List<MinuteTree>, parts: [Size], leader: Size, finding: Finding) {
  var whole = MinuteTree.of([])
  for part in parts {
    whole = whole.union(replace(edit running[part], MinuteTree.of([])))
  }

  if finding is :vendor_time(period) { whole.add(period.span()) }
  if finding is :customer_time(period) { whole.remove(period.span()) }
  running[leader] = whole
}

// What the findings say answered nobody, by the ticket that they name. Their order doesn't matter.
pub type FalseAnswers { disregarded: Map<Text, Set<Minute>>, vendor_periods: Map<Text, List<Span>> }

pub fn FalseAnswers.of(findings: [Finding]) -> FalseAnswers {
  var found = FalseAnswers { disregarded: Map(), vendor_periods: Map() }
  for finding in findings {
    if finding is :disregard_response(response) {
      found.disregarded.get_or_insert(response.ticket, Set()).add(minute_of(response.at))
    }

    if finding is :vendor_time(period) {
      found.vendor_periods.get_or_insert(period.ticket, []).push(period.span())
    }
  }

  found
}

fn FalseAnswers.has_response(self, ticket: Str, minute: Minute) -> Bool {
  @disregarded.get(ticket) is some(minutes) and minutes.has(minute)
}

pub fn FalseAnswers.responses_left(self, timelines: [Timeline]) -> List<Minute> {
  timelines.flat_map(
    timeline => timeline.responses.filter(minute => not @has_response(timeline.ticket, minute))
  )
}

pub fn FalseAnswers.vendor_periods_on(self, timelines: [Timeline]) -> List<Span> {
  timelines.flat_map(timeline => @vendor_periods.get(timeline.ticket) else [])
}
