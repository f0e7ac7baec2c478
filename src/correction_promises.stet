// What one more correction can and can't do, in the terms that promises.stet uses for the clocks.
part of review

// Wherever it goes among the findings, a correction changes whether an incident runs only within
// its own period, in its own direction, and if the incident has a ticket that it corrected.
pub proof fn a_correction_keeps_to_its_period(
  case: Case,
  earlier: [Finding],
  added: Finding,
  later: [Finding],
  incident: TimedIncident,
  minute: Int,
) {
  require is_correction(added)

  spec ran = is_running(case, earlier + later, incident, minute)
  claim if is_running(case, earlier + [added] + later, incident, minute) != ran {
    match added {
      :vendor_time(period) | :customer_time(period) => period.has(minute)
        and ran == (added is :customer_time(_))
        and any ticket in case.tickets {
          incident.has(ticket) and are_merged(earlier, period.ticket, ticket.id)
        }
      else => false
    }
  }

  prove every ticket in case.tickets {
    as_recorded = ticket.is_with_vendor(minute, case.as_of)
    now_runs = runs(earlier + [added] + later, ticket.id, minute, as_recorded)
    now_runs == runs(earlier + later, ticket.id, minute, as_recorded)
      or (overrides(added, earlier, ticket.id, minute) and now_runs == (added is :vendor_time(_)))
  } by {
    changes_only_what_it_overrides(
      earlier,
      added,
      later,
      ticket.id,
      minute,
      ticket.is_with_vendor(minute, case.as_of),
    )
  }
}

// No correction brings a response forward, and customer time doesn't put one back.
pub proof fn a_correction_is_no_answer(
  case: Case,
  earlier: [Finding],
  added: Finding,
  later: [Finding],
  incident: TimedIncident,
  minute: Int,
) {
  require is_correction(added)

  spec was_answered = is_answered(case, earlier + later, incident, minute)
  spec is_now_answered = is_answered(case, earlier + [added] + later, incident, minute)
  claim if is_now_answered { was_answered }
  claim if added is :customer_time(_) { is_now_answered == was_answered }
}

// A minute of customer time isn't held against the vendor, unless later vendor time takes it back,
// or another ticket is merged in.
pub proof fn customer_time_stops_its_incident(
  case: Case,
  earlier: [Finding],
  wait: CorrectedPeriod,
  later: [Finding],
  incident: TimedIncident,
  minute: Int,
) {
  require wait.has(minute)
  require not any finding in later { finding is :vendor_time(period) and period.has(minute) }
  require every id in incident.tickets { are_merged(earlier, wait.ticket, id) }

  spec findings = earlier + [Finding.customer_time(wait)] + later
  claim not is_running(case, findings, incident, minute)

  if later.size > 0 {
    rest = later[..later.size - 1]
    customer_time_stops_its_incident(case, earlier, wait, rest, incident, minute)
  }
}

// A wait that's on record isn't held against the vendor, unless vendor time covers it.
pub proof fn only_vendor_time_adds_minutes(
  case: Case,
  findings: [Finding],
  incident: TimedIncident,
  minute: Int,
) {
  require not is_recorded_with_vendor(case, incident, minute)
  require not any finding in findings { finding is :vendor_time(period) and period.has(minute) }
  claim not is_running(case, findings, incident, minute)

  if findings.size > 0 {
    only_vendor_time_adds_minutes(case, findings[..findings.size - 1], incident, minute)
  }
}
