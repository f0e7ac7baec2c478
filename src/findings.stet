// What a review can find, and what a list of findings has to make of each ticket. The code that
// applies them is in grouping.stet.
import json { Json }
import ./corrections { CorrectedPeriod, DisregardResponse }
import ./finding_errors { FindingError }
import ./spans { minute_of }
import ./tickets { Cause, Ticket, are_distinct }

pub type Finding =
  | regrade(Regrade)
  | merge(Merge)
  | reattribute(Reattribute)
  | vendor_time(CorrectedPeriod)
  | customer_time(CorrectedPeriod)
  | disregard_response(DisregardResponse)

pub Finding is Json { tag = :member("type") }

pub data Regrade { ticket: Text, severity: Text }

// The cause may be left out if the tickets agree on it.
pub data Merge { tickets: List<Text>, severity: Text, cause: Cause? = none }
  where tickets.size >= 2, "needs at least two tickets"

pub fn check_named_once(ids: [Text]) {
  claim succeeds == are_distinct(ids)

  var seen = Set<Text>()
  for at, id in ids {
    invariant every other: Text { seen.has(other) == ids[..at].has(other) }

    if seen.has(id) { fail FindingError.named_twice(id) }
    seen.add(id)
  }
}

pub data Reattribute { ticket: Text, cause: Cause? = none, contract: Text? = none }
  where cause is not none or contract is not none, "needs a cause or a contract"

// What decides the terms that an incident is judged by.
pub data Classification { contract: Text, severity: Text, cause: Cause }

// Whether the findings make these two tickets one incident.
pub spec fn are_merged(findings: [Finding], a: Text, b: Text) -> Bool {
  last = findings.last() else return a == b
  earlier = findings[..findings.size - 1]
  are_merged(earlier, a, b)
    or (last is :merge(merge)
      and merge.tickets.any(named => are_merged(earlier, named, a))
      and merge.tickets.any(named => are_merged(earlier, named, b)))
}

// What the findings make of this ticket.
pub spec fn classified(findings: [Finding], ticket: Ticket) -> Classification {
  last = findings.last() else return Classification {
    contract: ticket.contract,
    severity: ticket.severity,
    cause: ticket.cause,
  }

  earlier = findings[..findings.size - 1]
  was = classified(earlier, ticket)
  if last.named().any(named => are_merged(earlier, named, ticket.id)) {
    last.revised(was)
  } else {
    was
  }
}

// These are just the tickets of one incident, and this is what the findings make of each.
pub spec fn is_as_found(
  ids: [Text],
  classification: Classification,
  tickets: [Ticket],
  findings: [Finding],
) -> Bool {
  opaque

  every ticket in tickets {
    if ids.has(ticket.id) {
      classification == classified(findings, ticket) and every other in tickets {
        ids.has(other.id) == are_merged(findings, ticket.id, other.id)
      }
    }
  }
}

internal spec fn Finding.named(self) -> [Text] {
  match self {
    :regrade(regrade) => [regrade.ticket]
    :reattribute(reattribute) => [reattribute.ticket]
    :merge(merge) => merge.tickets
    :vendor_time(period) | :customer_time(period) => [period.ticket]
    :disregard_response(response) => [response.ticket]
  }
}

pub spec fn name_no_ticket_twice(findings: [Finding]) -> Bool {
  opaque

  every finding in findings { are_distinct(finding.named()) }
}

internal spec fn Finding.revised(self, was: Classification) -> Classification {
  match self {
    :regrade(regrade) => Classification { ..was, severity: regrade.severity }
    :reattribute(to) => Classification {
      ..was,
      contract: to.contract else was.contract,
      cause: to.cause else was.cause,
    }
    :merge(merge) => Classification {
      ..was,
      severity: merge.severity,
      cause: merge.cause else was.cause,
    }
    :vendor_time(_) | :customer_time(_) | :disregard_response(_) => was
  }
}

// Whether the findings leave this ticket running in this minute. A period overrides each ticket
// that's then in its incident, and an incident runs whenever one of its tickets does.
pub spec fn runs(findings: [Finding], id: Text, minute: Int, as_recorded: Bool) -> Bool {
  last = findings.last() else return as_recorded
  earlier = findings[..findings.size - 1]
  if overrides(last, earlier, id, minute) {
    last is :vendor_time(_)
  } else {
    runs(earlier, id, minute, as_recorded)
  }
}

pub spec fn is_correction(finding: Finding) -> Bool {
  finding is :vendor_time(_) | :customer_time(_) | :disregard_response(_)
}

pub spec fn overrides(finding: Finding, earlier: [Finding], id: Text, minute: Int) -> Bool {
  match finding {
    :vendor_time(period) | :customer_time(period) =>
      period.has(minute) and are_merged(earlier, period.ticket, id)
    else => false
  }
}

pub spec fn is_disregarded(findings: [Finding], id: Text, minute: Int) -> Bool {
  any finding in findings {
    finding is :disregard_response(response)
      and response.ticket == id
      and minute_of(response.at) == minute
  }
}

pub spec fn is_in_vendor_time(findings: [Finding], id: Text, minute: Int) -> Bool {
  any finding in findings {
    finding is :vendor_time(period) and period.ticket == id and period.has(minute)
  }
}

// Wherever it goes among the findings, a correction changes no merge, and no other minutes.
pub proof fn changes_only_what_it_overrides(
  earlier: [Finding],
  added: Finding,
  later: [Finding],
  id: Text,
  minute: Int,
  as_recorded: Bool,
) {
  require is_correction(added)

  spec without = earlier + later
  spec all = earlier + [added] + later
  spec now_runs = runs(all, id, minute, as_recorded)
  claim every a: Text {
    every b: Text { are_merged(all, a, b) == are_merged(without, a, b) }
  }

  claim now_runs == runs(without, id, minute, as_recorded)
    or (overrides(added, earlier, id, minute) and now_runs == (added is :vendor_time(_)))

  if later.size > 0 {
    rest = later[..later.size - 1]
    changes_only_what_it_overrides(earlier, added, rest, id, minute, as_recorded)
  }
}
