// Measures the service that a contract got in each month.
import tzdata
import zone { Zone }
import ./calendar { Month, are_consecutive, month_of, month_span, months_through }
import ./clocks { Reading, TimedIncident, counts_as_outage, time_incident }
import ./contracts { Cents, Contract, Minutes }
import ./incidents { Incident, times_listed }
import ./spans { Minute, MinuteSet, Span, covers, minute_of }

// The months that a review covers for one contract, and the business hours in them.
pub data Timeframe { time_zone: Zone, months: List<Month>, shifts: MinuteSet, now: Minute }

// Returns none if the contract has no business hours.
fn shifts_under(contract: Contract, time_zone: Zone, first: Month, last: Month) -> MinuteSet? {
  contract.business_hours?.shifts(time_zone, first, last)
}

pub spec fn is_business_minute(contract: Contract, months: [Month], minute: Int) -> Bool {
  opaque

  tzdata.load(contract.time_zone) is some(time_zone)
    and months.size > 0
    and shifts_under(contract, time_zone, months[0], months[months.size - 1]) is some(shifts)
    and covers(shifts.spans, minute)
}

pub spec fn Timeframe.is_under(self, contract: Contract) -> Bool {
  identical(tzdata.load(contract.time_zone), some(@time_zone))
    and @months.size > 0
    and are_consecutive(@months)
    and every minute: Int {
      covers(@shifts.spans, minute) == is_business_minute(contract, @months, minute)
    }
}

pub fn Timeframe.new(
  contract: Contract,
  time_zone: Zone,
  first: Month,
  last: Month,
  now: Minute,
) -> Timeframe {
  proved require first <= last, identical(tzdata.load(contract.time_zone), some(time_zone))
  claim if succeeds { result.is_under(contract) and result.now == now }
  claim if succeeds { result.months == months_through(first, last) }

  shifts = match shifts_under(contract, time_zone, first, last) {
    some(open) => open
    none if contract.severities.any((_, level) => level.clock is :business_hours) =>
      fail contract.error(:no_business_hours)
    none => MinuteSet.of([])
  }

  Timeframe { time_zone, months: months_through(first, last), shifts, now }
}

pub data Service { incidents: List<TimedIncident>, months: List<MonthlyService> }

pub data MonthlyService {
  total_minutes: Minutes,
  outage_minutes: Minutes,
  missed_targets: Size,
  target_credit_cents: Cents,
}

// A missed target counts in the month in which its incident started, and an outage minute counts in
// the month that it falls in.
pub fn measure(contract: Contract, incidents: [Incident], timeframe: Timeframe) -> Service {
  claim if succeeds { result.has_timings_of(incidents, contract, timeframe) }
  claim if succeeds { result.months.size == timeframe.months.size }
  claim if succeeds {
    every at, month in timeframe.months {
      window = month_span(timeframe.time_zone, month)
      result.months[at].counts_misses(result.incidents, window)
        and result.months[at].outage_minutes
          == minutes_down_in(outages_among(contract, incidents), window)
    }
  }

  var timed = List<TimedIncident>(), outages = List<Incident>()
  for at, incident in incidents {
    invariant are_all_timed(incidents[..at], timed, contract, timeframe)
    invariant every id: Text {
      times_shown(timed, id) == incidents[..at].sum(done => times_listed(done.timelines, id))
    }

    invariant outages == outages_among(contract, incidents[..at])
    invariant are_timings_of(timed, incidents, contract, timeframe)

    clocked = time_incident(incident, contract, timeframe.shifts, timeframe.now)
    prove clocked.tickets == incident.timelines.map(timeline => timeline.ticket)

    if clocked.is_outage { outages.push(incident) }
    timed.push(clocked)
  }

  timed.sort_by(incident => incident.started_at)
  started_in = group_by_month(contract, timeframe.time_zone, timed)
  windows = timeframe.months.map(month => month_span(timeframe.time_zone, month))
  minutes_down = outage_minutes(outages, windows)
  var months = List<MonthlyService>()
  for at, month in timeframe.months {
    invariant every i, done in months { done.outage_minutes == minutes_down[i] }
    invariant every i, done in months { done.counts_misses(timed, windows[i]) }

    credits = if started_in.get(month) is some(started) {
      credits_for_misses(started)
    } else {
      List<Cents>()
    }

    months.push(MonthlyService {
      total_minutes: windows[at].end - windows[at].start,
      outage_minutes: minutes_down[at],
      missed_targets: credits.size,
      target_credit_cents: contract.add_up(credits),
    })
  }

  Service { incidents: timed, months }
}

fn group_by_month(
  contract: Contract,
  time_zone: Zone,
  incidents: [TimedIncident],
) -> Map<Month?, List<TimedIncident>> {
  claim if succeeds {
    every month: Month {
      (result.get(month) else []) == started_within(incidents, month_span(time_zone, month))
    }
  }

  groups = incidents.group_by(incident => month_of(time_zone, minute_of(incident.started_at)))
  if groups.has(none) { fail contract.error(:year_out_of_range) }
  prove every incident in incidents {
    month_of(time_zone, minute_of(incident.started_at)) is not none
  }

  prove every month: Month {
    (groups.get(month) else []) == started_within(incidents, month_span(time_zone, month))
  } by {
    prove every incident in incidents {
      start = minute_of(incident.started_at)
      (month_of(time_zone, start) == month) == month_span(time_zone, month).has(start)
    } by {
      calendar.has_one_month(time_zone, minute_of(incident.started_at), month)
    }
  }

  groups
}

// Returns one amount for each missed target, even if it's 0.
fn credits_for_misses(incidents: [TimedIncident]) -> List<Cents> {
  claim result.size == misses_of(incidents) and result.sum() == miss_cents_of(incidents)

  proof misses_add_up(incidents)
  incidents
    .flat_map(incident => [incident.response, incident.repair])
    .filter(reading => reading.is_missed)
    .map(reading => reading.credit_cents)
}

pub spec fn minutes_down_in(outages: [Incident], window: Span) -> Int {
  opaque

  range_list(window.start, window.end)
    .count(minute => outages.any(outage => covers(outage.running.spans, minute)))
}

fn outage_minutes(outages: [Incident], windows: [Span]) -> List<Int> {
  // A minute counts once, however many tickets and incidents cover it.
  claim result.size == windows.size
  claim every at, window in windows { result[at] == minutes_down_in(outages, window) }

  // No month is down for longer than it lasts.
  claim every at, window in windows { 0 <= result[at] <= window.end - window.start }

  down = MinuteSet.of(outages.flat_map(outage => outage.running.spans))
  windows.map(window => down.count_within(window))
}

pub spec fn are_timings_of(
  timed: [TimedIncident],
  incidents: [Incident],
  contract: Contract,
  timeframe: Timeframe,
) -> Bool {
  every clocked in timed {
    any incident in incidents {
      clocked.is_timing_of(incident, contract, timeframe.shifts, timeframe.now)
    }
  }
}

pub spec fn are_all_timed(
  incidents: [Incident],
  timed: [TimedIncident],
  contract: Contract,
  timeframe: Timeframe,
) -> Bool {
  every incident in incidents {
    any clocked in timed {
      clocked.is_timing_of(incident, contract, timeframe.shifts, timeframe.now)
    }
  }
}

pub spec fn times_shown(incidents: [TimedIncident], id: Text) -> Int {
  incidents.sum(incident => incident.tickets.count(ticket => ticket == id))
}

pub spec fn outages_among(contract: Contract, incidents: [Incident]) -> [Incident] {
  incidents.filter(
    incident => counts_as_outage(
      contract, incident.classification.severity, incident.classification.cause,
    )
  )
}

pub spec fn started_within(incidents: [TimedIncident], window: Span) -> [TimedIncident] {
  incidents.filter(incident => window.has(minute_of(incident.started_at)))
}

pub spec fn misses_of(incidents: [TimedIncident]) -> Int {
  incidents.sum(incident => Int(incident.response.is_missed) + Int(incident.repair.is_missed))
}

pub spec fn miss_cents_of(incidents: [TimedIncident]) -> Int {
  incidents.sum(incident => miss_cents(incident.response) + miss_cents(incident.repair))
}

spec fn miss_cents(reading: Reading) -> Int {
  if reading.is_missed { reading.credit_cents } else { 0 }
}

pub spec fn MonthlyService.counts_misses(self, incidents: [TimedIncident], window: Span) -> Bool {
  opaque

  @total_minutes == window.end - window.start
    and @missed_targets == misses_of(started_within(incidents, window))
    and @target_credit_cents == miss_cents_of(started_within(incidents, window))
}

pub spec fn Service.has_timings_of(
  self,
  incidents: [Incident],
  contract: Contract,
  timeframe: Timeframe,
) -> Bool {
  opaque

  has_each_ticket = every id: Text {
    times_shown(@incidents, id) == incidents.sum(incident => times_listed(incident.timelines, id))
  }

  has_each_ticket
    and are_timings_of(@incidents, incidents, contract, timeframe)
    and are_all_timed(incidents, @incidents, contract, timeframe)
}

proof fn misses_add_up(incidents: [TimedIncident]) {
  spec credits = incidents
    .flat_map(incident => [incident.response, incident.repair])
    .filter(reading => reading.is_missed)
    .map(reading => reading.credit_cents)
  claim credits.size == misses_of(incidents)
  claim credits.sum() == miss_cents_of(incidents)

  if incidents.size > 0 { misses_add_up(incidents[..incidents.size - 1]) }
}
