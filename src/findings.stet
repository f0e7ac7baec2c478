// What a review can find, and what a list of findings has to make of each ticket. The code that
// applies them is in grouping.stet.
import json { Json }
import ./spans { Span, minute_of }
import ./tickets { Cause, Ticket, are_distinct }

pub type Finding =
  | regrade(Regrade)
  | merge(Merge)
  | reattribute(Reattribute)
  | vendor_time(CorrectedPeriod)
  | customer_time(CorrectedPeriod)
  | disregard_response(DisregardResponse)

pub Finding is Json { tag = :member("type") }

pub data Regrade { ticket: Text, severity: Text }

// The cause may be left out if the tickets agree on it.
pub data Merge { tickets: List<Text>, severity: Text, cause: Cause? = none }
  where tickets.size >= 2, "needs at least two tickets"

pub data Reattribute { ticket: Text, cause: Cause? = none, contract: Text? = none }
  where cause is not none or contract is not none, "needs a cause or a contract"

// Once seconds are dropped, it includes `from` and excludes `until`.
pub data CorrectedPeriod { ticket: Text, from: Moment, until: Moment }

internal spec fn CorrectedPeriod.has(self, minute: Int) -> Bool {
  minute_of(@from) <= minute < minute_of(@until)
}

internal fn CorrectedPeriod.span(self) -> Span {
  Span { start: minute_of(@from), end: minute_of(@until) }
}

pub data DisregardResponse { ticket: Text, at: Moment }

// What decides the terms that an incident is judged by.
pub data Classification { contract: Text, severity: Text, cause: Cause }

// Whether the findings make these two tickets one incident.
pub spec fn are_merged(findings: [Finding], a: Text, b: Text) -> Bool {
  last = findings.last() else return a == b
  earlier = findings[..findings.size - 1]
  are_merged(earlier, a, b)
    or (last is :merge(merge)
      and merge.tickets.any(named => are_merged(earlier, named, a))
      and merge.tickets.any(named => are_merged(earlier, named, b)))
}

// What the findings make of this ticket.
pub spec fn classified(findings: [Finding], ticket: Ticket) -> Classification {
  last = findings.last() else return Classification {
    contract: ticket.contract,
    severity: ticket.severity,
    cause: ticket.cause,
  }

  earlier = findings[..findings.size - 1]
  was = classified(earlier, ticket)
  if last.named().any(named => are_merged(earlier, named, ticket.id)) {
    last.revised(was)
  } else {
    was
  }
}

// These are just the tickets of one incident, and this is what the findings make of each.
pub spec fn is_as_found(
  ids: [Text],
  classification: Classification,
  tickets: [Ticket],
  findings: [Finding],
) -> Bool {
  opaque

  every ticket in tickets {
    if ids.has(ticket.id) {
      classification == classified(findings, ticket) and every other in tickets {
        ids.has(other.id) == are_merged(findings, ticket.id, other.id)
      }
    }
  }
}

internal spec fn Finding.named(self) -> [Text] {
  match self {
    :regrade(regrade) => [regrade.ticket]
    :reattribute(reattribute) => [reattribute.ticket]
    :merge(merge) => merge.tickets
    :vendor_time(period) | :customer_time(period) => [period.ticket]
    :disregard_response(response) => [response.ticket]
  }
}

pub spec fn name_no_ticket_twice(findings: [Finding]) -> Bool {
  opaque

  every finding in findings { are_distinct(finding.named()) }
}

internal spec fn Finding.revised(self, was: Classification) -> Classification {
  match self {
    :regrade(regrade) => Classification { ..was, severity: regrade.severity }
    :reattribute(to) => Classification {
      ..was,
      contract: to.contract else was.contract,
      cause: to.cause else was.cause,
    }
    :merge(merge) => Classification {
      ..was,
      severity: merge.severity,
      cause: merge.cause else was.cause,
    }
    :vendor_time(_) | :customer_time(_) | :disregard_response(_) => was
  }
}
