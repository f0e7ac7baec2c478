// Lemmas for `follows_findings` and `has_one_statement`: no ticket is lost or repeated on its way
// from `rebuild` to a statement.
part of review

// These are the incidents that the findings leave with this contract.
spec fn are_under(contract: Text, incidents: [Incident], case: Case, findings: [Finding]) -> Bool {
  opaque

  are_as_found = every incident in incidents {
    incident.classification.contract == contract
      and is_as_found(ids_of(incident.timelines), incident.classification, case.tickets, findings)
  }

  are_as_found and every ticket in case.tickets {
    if classified(findings, ticket).contract == contract {
      incidents.sum(incident => times_listed(incident.timelines, ticket.id)) == 1
    }
  }
}

// Sorting the incidents by contract puts a ticket under the one that the findings leave it with.
proof fn ticket_goes_to_its_contract(
  case: Case,
  findings: [Finding],
  incidents: [Incident],
  ticket: Ticket,
) {
  require case.tickets.has(ticket)
  require every incident in incidents {
    is_as_found(ids_of(incident.timelines), incident.classification, case.tickets, findings)
  }

  spec theirs = incidents.filter(
    incident => incident.classification.contract == classified(findings, ticket).contract
  )
  claim theirs.sum(incident => times_listed(incident.timelines, ticket.id))
    == incidents.sum(incident => times_listed(incident.timelines, ticket.id))

  if incidents.last() is some(last) {
    prove if times_listed(last.timelines, ticket.id) > 0 { ids_of(last.timelines).has(ticket.id) }

    ticket_goes_to_its_contract(case, findings, incidents[..incidents.size - 1], ticket)
  }
}

// Timing a contract's incidents keeps their tickets, severities and causes.
proof fn timings_keep_tickets(
  case: Case,
  contract: Contract,
  findings: [Finding],
  timeframe: Timeframe,
  incidents: [Incident],
  timed: [TimedIncident],
) {
  require are_under(contract.id, incidents, case, findings),
    are_timings_of(timed, incidents, contract, timeframe)
  require every id: Text {
    times_shown(timed, id) == incidents.sum(incident => times_listed(incident.timelines, id))
  }

  claim lists_its_tickets(case, contract, findings, timed)
}
