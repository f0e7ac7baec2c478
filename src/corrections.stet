// What the findings that correct a timeline make of each incident.
import ./findings { CorrectedPeriod, DisregardResponse, Finding, are_merged }
import ./spans { Minute, Span, covers, minute_of }
import ./tickets { Timeline }

// Whether the findings leave this ticket running in this minute. A period overrides each ticket
// that's then in its incident, and an incident runs whenever one of its tickets does.
pub spec fn runs(findings: [Finding], id: Text, minute: Int, as_recorded: Bool) -> Bool {
  last = findings.last() else return as_recorded
  earlier = findings[..findings.size - 1]
  if overrides(last, earlier, id, minute) {
    last is :vendor_time(_)
  } else {
    runs(earlier, id, minute, as_recorded)
  }
}

pub spec fn is_correction(finding: Finding) -> Bool {
  finding is :vendor_time(_) | :customer_time(_) | :disregard_response(_)
}

pub spec fn overrides(finding: Finding, earlier: [Finding], id: Text, minute: Int) -> Bool {
  match finding {
    :vendor_time(period) | :customer_time(period) =>
      period.has(minute) and are_merged(earlier, period.ticket, id)
    else => false
  }
}

pub spec fn is_disregarded(findings: [Finding], id: Text, minute: Int) -> Bool {
  any finding in findings {
    finding is :disregard_response(response)
      and response.ticket == id
      and minute_of(response.at) == minute
  }
}

pub spec fn is_in_vendor_time(findings: [Finding], id: Text, minute: Int) -> Bool {
  any finding in findings {
    finding is :vendor_time(period) and period.ticket == id and period.has(minute)
  }
}

// What the findings say answered nobody, by the ticket that they name. Their order doesn't matter.
pub type FalseAnswers { disregarded: Map<Text, Set<Minute>>, vendor_periods: Map<Text, List<Span>> }

pub spec fn FalseAnswers.has_vendor_time(self, id: Text, minute: Int) -> Bool {
  @vendor_periods.get(id) is some(periods) and covers(periods, minute)
}

pub fn FalseAnswers.new() -> FalseAnswers {
  FalseAnswers { disregarded: Map(), vendor_periods: Map() }
}

pub fn FalseAnswers.add_response(edit self, response: DisregardResponse) {
  @disregarded.get_or_insert(response.ticket, Set()).add(minute_of(response.at))
}

pub fn FalseAnswers.add_vendor_time(edit self, period: CorrectedPeriod) {
  @vendor_periods.get_or_insert(period.ticket, []).push(period.span())
}

pub fn FalseAnswers.has_response(self, ticket: Str, minute: Minute) -> Bool {
  @disregarded.get(ticket) is some(minutes) and minutes.has(minute)
}

pub fn FalseAnswers.responses_left(self, timelines: [Timeline]) -> List<Minute> {
  claim every minute: Minute {
    result.has(minute) == any timeline in timelines {
      timeline.responses.has(minute) and not @has_response(timeline.ticket, minute)
    }
  }

  timelines.flat_map(
    timeline => timeline.responses.filter(minute => not @has_response(timeline.ticket, minute))
  )
}

pub fn FalseAnswers.vendor_periods_on(self, timelines: [Timeline]) -> List<Span> {
  claim every minute: Int {
    covers(result, minute)
      == any timeline in timelines { @has_vendor_time(timeline.ticket, minute) }
  }

  timelines.flat_map(timeline => @vendor_periods.get(timeline.ticket) else [])
}

pub proof fn changes_only_what_it_overrides(
  earlier: [Finding],
  added: Finding,
  later: [Finding],
  id: Text,
  minute: Int,
  as_recorded: Bool,
) {
  require is_correction(added)

  spec without = earlier + later
  spec all = earlier + [added] + later
  spec now_runs = runs(all, id, minute, as_recorded)
  claim every a: Text {
    every b: Text { are_merged(all, a, b) == are_merged(without, a, b) }
  }

  claim now_runs == runs(without, id, minute, as_recorded)
    or (overrides(added, earlier, id, minute) and now_runs == (added is :vendor_time(_)))

  if later.size > 0 {
    rest = later[..later.size - 1]
    changes_only_what_it_overrides(earlier, added, rest, id, minute, as_recorded)
  }
}
