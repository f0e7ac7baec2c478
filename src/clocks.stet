// Runs an incident's response and repair clocks under its contract.
import ./contracts { Cents, Contract, Coverage, Minutes, Target }
import ./incidents { Incident }
import ./spans { Minute, MinuteSet, Span, covers, moment_of }
import ./tickets { Cause, Ticket }

pub data TimedIncident {
  tickets: List<Text>,
  severity: Text,
  cause: Cause,
  started_at: Moment,
  is_open: Bool,
  is_excused: Bool,
  is_outage: Bool,  // Whether it counts against availability.
  response: Reading,
  repair: Reading,
  // Both of these count around the clock, whatever the severity or cause.
  added_minutes: Minutes,    // It runs in these, though its tickets as recorded don't.
  removed_minutes: Minutes,  // Its tickets as recorded run in these, though it doesn't.
}

internal spec fn TimedIncident.has(self, ticket: Ticket) -> Bool { @tickets.has(ticket.id) }

pub data Reading {
  minutes: Minutes,
  target_minutes: Minutes?,
  is_missed: Bool,
  credit_cents: Cents,
}

// Counts the minutes before `stop` in which the incident runs, and which its clock covers.
pub spec fn minutes_run(
  incident: Incident,
  coverage: Coverage,
  shifts: MinuteSet,
  stop: Int,
) -> Int {
  range_list(incident.start(), stop).count(
    minute => covers(incident.running.spans, minute)
      and (coverage is :around_the_clock or covers(shifts.spans, minute))
  )
}

pub spec fn counts_as_outage(contract: Contract, severity: Text, cause: Cause) -> Bool {
  contract.severities.get(severity) is some(terms)
    and terms.is_outage
    and not contract.excused_causes.has(cause)
}

spec fn Reading.is_judged_by(self, target: Target?, is_excused: Bool) -> Bool {
  @target_minutes == target?.minutes
    and @is_missed == (not is_excused and @target_minutes is some(limit) and @minutes > limit)
    and if @is_missed { target?.credit_cents == @credit_cents } else { @credit_cents == 0 }
}

internal spec fn TimedIncident.is_judged_by(self, contract: Contract) -> Bool {
  opaque

  terms = contract.severities.get(@severity) else return false
  @is_excused == contract.excused_causes.has(@cause)
    and @is_outage == counts_as_outage(contract, @severity, @cause)
    and @response.is_judged_by(terms.response, @is_excused)
    and @repair.is_judged_by(terms.repair, @is_excused)
}

internal spec fn TimedIncident.counts_corrections(self, incident: Incident, now: Minute) -> Bool {
  opaque

  minutes = range_list(incident.start(), now)
  added = minutes.count(
    minute => covers(incident.running.spans, minute)
      and not incident.is_recorded_with_vendor(minute)
  )
  removed = minutes.count(
    minute => incident.is_recorded_with_vendor(minute)
      and not covers(incident.running.spans, minute)
  )
  @added_minutes == added and @removed_minutes == removed
}

internal spec fn TimedIncident.is_timing_of(
  self,
  incident: Incident,
  contract: Contract,
  shifts: MinuteSet,
  now: Minute,
) -> Bool {
  opaque

  @tickets == incident.timelines.map(timeline => timeline.ticket)
    and @severity == incident.classification.severity
    and @cause == incident.classification.cause
    and @started_at == moment_of(incident.start())
    and @is_open == (any timeline in incident.timelines { timeline.is_open })
    and @is_judged_by(contract)
    and @counts_corrections(incident, now)
    and contract.severities.get(@severity) is some(terms)
    and @repair.minutes == minutes_run(incident, terms.clock, shifts, now)
    and any answer: Minute? {
      incident.is_first_answer(answer)
        and @response.minutes == minutes_run(incident, terms.clock, shifts, answer else now)
    }
}

// `shifts` has the contract's business hours, from the incident's start until `now`.
pub fn time_incident(
  incident: Incident,
  contract: Contract,
  shifts: MinuteSet,
  now: Minute,
) -> TimedIncident {
  claim if succeeds { result.is_timing_of(incident, contract, shifts, now) }

  // The vendor never pays for an incident that the contract excuses.
  claim if succeeds and contract.excused_causes.has(incident.classification.cause) {
    result.response.credit_cents == 0 and result.repair.credit_cents == 0 and not result.is_outage
  }

  severity = incident.classification.severity
  cause = incident.classification.cause
  level = contract.severities.get(severity)
    else fail contract.error(:unknown_severity(incident.timelines[0].ticket, severity))
  is_excused = contract.excused_causes.has(cause)
  response = run_clock(incident, level.clock, shifts, incident.answered() else now)
  repair = run_clock(incident, level.clock, shifts, now)
  recorded = incident.recorded_with_vendor()
  since_start = Span { start: incident.start(), end: now }
  TimedIncident {
    tickets: incident.ticket_ids(),
    severity,
    cause,
    started_at: moment_of(since_start.start),
    is_open: incident.timelines.any(timeline => timeline.is_open),
    is_excused,
    is_outage: level.is_outage and not is_excused,
    response: judge(response, level.response, is_excused),
    repair: judge(repair, level.repair, is_excused),
    added_minutes: incident.running.count_missing_from(recorded, since_start),
    removed_minutes: recorded.count_missing_from(incident.running, since_start),
  }
}

fn run_clock(incident: Incident, coverage: Coverage, shifts: MinuteSet, stop: Minute) -> Minutes {
  claim result == minutes_run(incident, coverage, shifts, stop)

  window = Span { start: incident.start(), end: stop }
  match coverage {
    :around_the_clock => incident.running.count_within(window)
    :business_hours => incident.running.intersection(shifts).count_within(window)
  }
}

fn judge(minutes: Minutes, target: Target?, is_excused: Bool) -> Reading {
  target_minutes = target?.minutes
  if target is some(promised) and minutes > promised.minutes and not is_excused {
    Reading { minutes, target_minutes, is_missed: true, credit_cents: promised.credit_cents }
  } else {
    Reading { minutes, target_minutes, is_missed: false, credit_cents: 0 }
  }
}
