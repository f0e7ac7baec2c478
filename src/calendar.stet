// A contract's months and business hours, in its own time zone.
import time { Date, TimeOfDay, YearMonth }
import zone { LocalTime, Zone }
import ./spans { Minute, MinuteSet, Span, minute_of, moment_of }

// Dates run from year 0 to 9999, and a month needs the days on either side of it.
pub type Month = YearMonth where 1 <= it.year <= 9998, "must be in the years 1 to 9998"

pub type Weekday = mon | tue | wed | thu | fri | sat | sun

// If `closes` isn't after `opens`, each day's shift ends on the next day.
pub data BusinessHours {
  days: List<Weekday>,
  opens: TimeOfDay,
  closes: TimeOfDay,
  holidays: List<Date> = [],
} where days.size > 0, "needs at least one day"

// Returns none outside the years that a Month may have.
pub fn month_of(time_zone: Zone, minute: Minute) -> Month? {
  claim if result is some(month) { month_span(time_zone, month).has(minute) }

  // Clocks that go back just after midnight can show a month that has already ended.
  var month = try Month.of(time_zone.to_local(moment_of(minute)).date.year_month())
  while month_span(time_zone, month).end <= minute {
    invariant month_span(time_zone, month).start <= minute

    month = try Month.of(days_after(month.last_day(), 1).year_month())
  }

  month
}

pub fn month_span(time_zone: Zone, month: Month) -> Span {
  Span {
    start: minute_of(time_zone.start_of_day(month.first_day())),
    end: minute_of(time_zone.start_of_day(days_after(month.last_day(), 1))),
  }
}

// Returns every shift that may fall in these months, including one that began the night before.
pub fn BusinessHours.shifts(self, time_zone: Zone, first: Month, last: Month) -> MinuteSet {
  holidays = Set.of(@holidays)
  var shifts = List<Span>()
  for day in days_after(first.first_day(), -1).through(last.last_day()) {
    if not @days.has(Weekday.all[day.weekday() - 1]) or holidays.has(day) { continue }
    closing_day = if @closes > @opens { day } else { days_after(day, 1) }
    shifts.push(Span {
      start: first_reached(time_zone, LocalTime { date: day, time: @opens }),
      end: first_reached(time_zone, LocalTime { date: closing_day, time: @closes }),
    })
  }

  MinuteSet.of(shifts)
}

fn days_after(day: Date, count: Int) -> Date {
  day.plus_days(count) else panic("a Month has days on either side")
}

// Returns when the local clocks first show this time, or jump past it.
fn first_reached(time_zone: Zone, wall: LocalTime) -> Minute {
  minute_of(match time_zone.to_moment(wall) {
    :unique(moment) | :ambiguous(moment, _) => moment
    :skipped(earlier, _) => time_zone.next_change(earlier) else panic("the clocks jumped")
  })
}
