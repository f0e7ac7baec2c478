// Lemmas for `times_its_incidents`. The first gives the promise, and each later one serves those
// above it.
part of review

proof fn incidents_follow_tickets(
  case: Case,
  contract: Contract,
  findings: [Finding],
  timeframe: Timeframe,
  incidents: [Incident],
  service: Service,
) {
  require are_true_to(incidents, case, findings),
    are_timings_of(service.incidents, incidents, contract, timeframe)
  require timeframe.is_under(contract), timeframe.now == minute_of(case.as_of)
  claim every timed in service.incidents {
    starts_at_earliest_report(case, timed)
      and is_open_with_its_tickets(case, timed)
      and times_response_and_repair(case, contract, findings, timeframe.months, timed)
      and shows_corrections(case, findings, timed)
  } by {
    if incidents.first_where(
      incident => timed.is_timing_of(incident, contract, timeframe.shifts, timeframe.now)
    ) is some(incident) {
      tickets_pair_up(case, incident, timed)
      start_follows_tickets(case, incident, timed)
      openness_follows_tickets(case, incident, timed)
      clocks_follow_tickets(case, contract, findings, timeframe, incident, timed)
      corrections_follow_tickets(case, findings, incident, timed)
    }
  }
}

proof fn start_follows_tickets(case: Case, incident: Incident, timed: TimedIncident) {
  require pair_up(case, incident, timed), timed.started_at == moment_of(incident.start())
  claim starts_at_earliest_report(case, timed)
}

proof fn openness_follows_tickets(case: Case, incident: Incident, timed: TimedIncident) {
  require pair_up(case, incident, timed)
  require timed.is_open == incident.timelines.any(timeline => timeline.is_open)
  claim is_open_with_its_tickets(case, timed)
}

proof fn corrections_follow_tickets(
  case: Case,
  findings: [Finding],
  incident: Incident,
  timed: TimedIncident,
) {
  require pair_up(case, incident, timed), incident.is_corrected_by(findings)
  require timed.started_at == moment_of(incident.start())
  require timed.counts_corrections(incident, minute_of(case.as_of))
  claim shows_corrections(case, findings, timed)

  minutes_follow_tickets(case, findings, incident, timed)
  prove minute_of(timed.started_at) == incident.start()
}

// The clocks stop where the promise says, and count the same minutes until then.
proof fn clocks_follow_tickets(
  case: Case,
  contract: Contract,
  findings: [Finding],
  timeframe: Timeframe,
  incident: Incident,
  timed: TimedIncident,
) {
  require incident.is_true_to(case.tickets, case.as_of),
    timeframe.is_under(contract),
    timeframe.now == minute_of(case.as_of)
  require incident.is_corrected_by(findings)
  require timed.is_timing_of(incident, contract, timeframe.shifts, timeframe.now)
  claim times_response_and_repair(case, contract, findings, timeframe.months, timed)

  tickets_pair_up(case, incident, timed)
  start_before_review(case, findings, [incident])
  ignored_is_unanswered(case, findings, incident, timed)
  if contract.severities.get(timed.severity) is some(terms) {
    prove every answer: Minute? {
      stop = answer else timeframe.now
      if incident.is_first_answer(answer)
          and timed.response.minutes == minutes_run(incident, terms.clock, timeframe.shifts, stop) {
        times_response_and_repair(case, contract, findings, timeframe.months, timed)
      }
    } by {
      if incident.is_first_answer(answer) {
        answer_follows_tickets(case, findings, incident, timed, answer)
        minutes_follow_tickets(case, findings, incident, timed)
        counts_agree(
          case,
          contract,
          findings,
          timeframe,
          incident,
          timed,
          terms.clock,
          answer else timeframe.now,
          timeframe.now,
        )
      }
    }
  }
}

// The promise and the code count alike up to `end`, by induction on the minutes.
proof fn counts_agree(
  case: Case,
  contract: Contract,
  findings: [Finding],
  timeframe: Timeframe,
  incident: Incident,
  timed: TimedIncident,
  coverage: Coverage,
  stop: Int,
  end: Int,
) {
  require incident.start() <= end <= timeframe.now, incident.start() <= stop
  require every minute: Int {
    covers(timeframe.shifts.spans, minute) == is_business_minute(contract, timeframe.months, minute)
  }

  require every minute: Int {
    is_running(case, findings, timed, minute) == covers(incident.running.spans, minute)
  }

  require every minute: Int {
    if minute < timeframe.now {
      is_answered(case, findings, timed, minute) == (stop <= minute)
    }
  }

  spec counted = range_list(incident.start(), end).filter(
    minute => is_running(case, findings, timed, minute)
      and (coverage is :around_the_clock or is_business_minute(contract, timeframe.months, minute))
  )
  claim counted.size == minutes_run(incident, coverage, timeframe.shifts, end)
  claim counted.count(minute => not is_answered(case, findings, timed, minute))
    == minutes_run(incident, coverage, timeframe.shifts, min(stop, end))

  decreases end - incident.start()

  if incident.start() < end {
    counts_agree(case, contract, findings, timeframe, incident, timed, coverage, stop, end - 1)
  }
}

// No resolution counts while a ticket that the incident began with has never been resolved.
proof fn ignored_is_unanswered(
  case: Case,
  findings: [Finding],
  incident: Incident,
  timed: TimedIncident,
) {
  require pair_up(case, incident, timed), minute_of(timed.started_at) == incident.start()
  require incident.is_true_to(case.tickets, case.as_of)
  claim every minute: Int {
    if is_ignored(case, findings, timed, minute) { not is_answered(case, findings, timed, minute) }
  }

  prove every ticket in case.tickets {
    every event in ticket.events {
      if timed.has(ticket) and event.type is :resolved { incident.start() <= minute_of(event.at) }
    }
  }
}

// By its tickets' events, the incident is answered in just the minutes from its first answer on.
proof fn answer_follows_tickets(
  case: Case,
  findings: [Finding],
  incident: Incident,
  timed: TimedIncident,
  answer: Minute?,
) {
  require pair_up(case, incident, timed), are_distinct(ids_of(incident.timelines))
  require incident.is_corrected_by(findings)
  require incident.is_first_answer(answer)

  spec now = minute_of(case.as_of)
  spec stop = answer else now
  claim incident.start() <= stop <= now
  claim every minute: Int {
    if minute < now {
      is_answered(case, findings, timed, minute) == (stop <= minute)
    }
  } by {
    if minute < now and is_answered(case, findings, timed, minute) {
      answer_is_found(case, findings, incident, timed, minute)
    }
  }

  if answer is some(first) { answer_is_real(case, findings, incident, timed, first) }
}

// Each of the incident's answers is one by its tickets' events too.
proof fn answer_is_real(
  case: Case,
  findings: [Finding],
  incident: Incident,
  timed: TimedIncident,
  answer: Minute,
) {
  require pair_up(case, incident, timed), are_distinct(ids_of(incident.timelines))
  require incident.is_corrected_by(findings)
  require incident.has_answer_in(answer)
  claim incident.start() <= answer <= minute_of(case.as_of)
  claim every minute in answer..minute_of(case.as_of) { is_answered(case, findings, timed, minute) }

  others_follow_tickets(case, incident, timed)
  minutes_follow_tickets(case, findings, incident, timed)
  responses_follow_tickets(case, findings, incident, timed)
}

// The incident misses no answer that its tickets' events give.
proof fn answer_is_found(
  case: Case,
  findings: [Finding],
  incident: Incident,
  timed: TimedIncident,
  minute: Int,
) {
  require pair_up(case, incident, timed), are_distinct(ids_of(incident.timelines))
  require incident.is_corrected_by(findings)
  require minute < minute_of(case.as_of), is_answered(case, findings, timed, minute)
  claim any answer: Minute { answer <= minute and incident.has_answer_in(answer) }

  others_follow_tickets(case, incident, timed)
  minutes_follow_tickets(case, findings, incident, timed)
}

proof fn responses_follow_tickets(
  case: Case,
  findings: [Finding],
  incident: Incident,
  timed: TimedIncident,
) {
  require pair_up(case, incident, timed), incident.is_corrected_by(findings)
  claim every minute: Int {
    has_response(case, findings, timed, minute)
      == any response in incident.responses { response <= minute }
  }
}

// The code tells the other open tickets by position, and the promise by id, and they agree.
proof fn others_follow_tickets(case: Case, incident: Incident, timed: TimedIncident) {
  require pair_up(case, incident, timed), are_distinct(ids_of(incident.timelines))
  claim every at, timeline in incident.timelines {
    every minute: Int {
      if minute < minute_of(case.as_of) {
        is_another_open(case, timed, timeline.ticket, minute)
          == incident.is_another_open(at, minute)
      }
    }
  }
}
