// A contract's months and business hours, in its own time zone.
import time { Date, TimeOfDay, YearMonth }
import zone { LocalTime, Zone }
import ./spans { Minute, MinuteSet, Span, minute_of, moment_of }

// Dates run from year 0 to 9999, and a month needs the days on either side of it.
pub type Month = YearMonth where 1 <= it.year <= 9998, "must be in the years 1 to 9998"

pub type Weekday = mon | tue | wed | thu | fri | sat | sun

// If `closes` isn't after `opens`, each day's shift ends on the next day.
pub data BusinessHours {
  days: List<Weekday>,
  opens: TimeOfDay,
  closes: TimeOfDay,
  holidays: List<Date> = [],
} where days.size > 0, "needs at least one day"

// Returns none outside the years that a Month may have.
pub fn month_of(time_zone: Zone, minute: Minute) -> Month? {
  claim if result is some(month) { month_span(time_zone, month).has(minute) }

  // Clocks that go back just after midnight can show a month that has already ended.
  var month = try Month.of(time_zone.to_local(moment_of(minute)).date.year_month())
  while month_span(time_zone, month).end <= minute {
    invariant month_span(time_zone, month).start <= minute

    month = try Month.of(days_after(month.last_day(), 1).year_month())
  }

  month
}

pub fn month_span(time_zone: Zone, month: Month) -> Span {
  Span {
    start: minute_of(time_zone.start_of_day(month.first_day())),
    end: minute_of(time_zone.start_of_day(days_after(month.last_day(), 1))),
  }
}

pub spec fn are_consecutive(months: [Month]) -> Bool {
  every at, month in months { months[0].months_until(month) == at }
}

pub fn months_through(first: Month, last: Month) -> List<Month> {
  require first <= last
  claim result.first() == first and result.last() == last and are_consecutive(result)
  claim every month: Month {
    if first <= month <= last { result.get(first.months_until(month)) == month }
  }

  List.filled_by(
    first.months_until(last) + 1,
    at => Month(first.plus_months(at) else panic("it isn't after the last")),
  )
}

// Returns every shift that may fall in these months, including one that began the night before.
internal fn BusinessHours.shifts(self, time_zone: Zone, first: Month, last: Month) -> MinuteSet {
  holidays = Set.of(@holidays)
  var shifts = List<Span>()
  for day in days_after(first.first_day(), -1).through(last.last_day()) {
    if not @days.has(Weekday.all[day.weekday() - 1]) or holidays.has(day) { continue }
    closing_day = if @closes > @opens { day } else { days_after(day, 1) }
    shifts.push(Span {
      start: first_reached(time_zone, LocalTime { date: day, time: @opens }),
      end: first_reached(time_zone, LocalTime { date: closing_day, time: @closes }),
    })
  }

  MinuteSet.of(shifts)
}

fn days_after(day: Date, count: Int) -> Date {
  day.plus_days(count) else panic("a Month has days on either side")
}

// Returns when the local clocks first show this time, or jump past it.
fn first_reached(time_zone: Zone, wall: LocalTime) -> Minute {
  minute_of(match time_zone.to_moment(wall) {
    :unique(moment) | :ambiguous(moment, _) => moment
    :skipped(earlier, _) => time_zone.next_change(earlier) else panic("the clocks jumped")
  })
}

// No minute is in two months, or between one month and the next.
pub proof fn months_fit_together(time_zone: Zone, earlier: Month, later: Month) {
  claim if earlier < later {
    month_span(time_zone, earlier).end <= month_span(time_zone, later).start
  }

  claim if earlier.months_until(later) == 1 {
    month_span(time_zone, earlier).end == month_span(time_zone, later).start
  }
}

pub proof fn has_one_month(time_zone: Zone, minute: Minute, month: Month) {
  require month_of(time_zone, minute) is not none
  claim (month_of(time_zone, minute) == month) == month_span(time_zone, month).has(minute)

  // The month that was found has the minute, and any other is wholly before or after it.
  if month_of(time_zone, minute) is some(found) {
    months_fit_together(time_zone, found, month)
    months_fit_together(time_zone, month, found)
  }
}

pub spec fn has_minute(months: [Month], time_zone: Zone, minute: Int) -> Bool {
  any month in months { month_span(time_zone, month).has(minute) }
}

pub proof fn months_leave_no_gap(time_zone: Zone, months: [Month], last: Int, minute: Int) {
  require are_consecutive(months), 0 <= last < months.size
  require month_span(time_zone, months[0]).start <= minute < month_span(time_zone, months[last]).end
  claim has_minute(months, time_zone, minute)
  decreases last

  if minute < month_span(time_zone, months[last]).start {
    months_fit_together(time_zone, months[last - 1], months[last])
    months_leave_no_gap(time_zone, months, last - 1, minute)
  }
}
