// The findings that correct a timeline, and when one fits its incident.
import ./finding_errors { FindingError }
import ./spans { Minute, Span, covers, minute_of }
import ./tickets { Ticket, Timeline }

// Once seconds are dropped, it includes `from` and excludes `until`.
pub data CorrectedPeriod { ticket: Text, from: Moment, until: Moment }

internal spec fn CorrectedPeriod.has(self, minute: Int) -> Bool {
  minute_of(@from) <= minute < minute_of(@until)
}

internal fn CorrectedPeriod.span(self) -> Span {
  Span { start: minute_of(@from), end: minute_of(@until) }
}

// `start` is the incident's earliest report, as it stands at this finding.
pub fn check_period(period: CorrectedPeriod, start: Minute, now: Minute) {
  CorrectedPeriod { ticket, from, until } = period
  if minute_of(until) <= minute_of(from) { fail FindingError.empty_period(ticket, from, until) }
  if minute_of(until) > now { fail FindingError.period_after_review(ticket, until) }
  if minute_of(from) < start { fail FindingError.period_before_report(ticket, from) }
}

pub data DisregardResponse { ticket: Text, at: Moment }

pub fn check_response(response: DisregardResponse, named: Ticket) {
  if not named.has_response_in(minute_of(response.at)) {
    fail FindingError.no_such_response(response.ticket, response.at)
  }
}

// What the findings say answered nobody, by the ticket that they name. Their order doesn't matter.
pub type FalseAnswers { disregarded: Map<Text, Set<Minute>>, vendor_periods: Map<Text, List<Span>> }

pub spec fn FalseAnswers.has_vendor_time(self, id: Text, minute: Int) -> Bool {
  @vendor_periods.get(id) is some(periods) and covers(periods, minute)
}

pub fn FalseAnswers.new() -> FalseAnswers {
  FalseAnswers { disregarded: Map(), vendor_periods: Map() }
}

pub fn FalseAnswers.add_response(edit self, response: DisregardResponse) {
  @disregarded.get_or_insert(response.ticket, Set()).add(minute_of(response.at))
}

pub fn FalseAnswers.add_vendor_time(edit self, period: CorrectedPeriod) {
  @vendor_periods.get_or_insert(period.ticket, []).push(period.span())
}

pub fn FalseAnswers.has_response(self, ticket: Str, minute: Minute) -> Bool {
  @disregarded.get(ticket) is some(minutes) and minutes.has(minute)
}

pub fn FalseAnswers.responses_left(self, timelines: [Timeline]) -> List<Minute> {
  claim every minute: Minute {
    result.has(minute) == any timeline in timelines {
      timeline.responses.has(minute) and not @has_response(timeline.ticket, minute)
    }
  }

  timelines.flat_map(
    timeline => timeline.responses.filter(minute => not @has_response(timeline.ticket, minute))
  )
}

pub fn FalseAnswers.vendor_periods_on(self, timelines: [Timeline]) -> List<Span> {
  claim every minute: Int {
    covers(result, minute)
      == any timeline in timelines { @has_vendor_time(timeline.ticket, minute) }
  }

  timelines.flat_map(timeline => @vendor_periods.get(timeline.ticket) else [])
}
