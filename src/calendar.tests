import tzdata
import ./samples { at, hours, office_hours, span }

// In 2026 its clocks go forward on March 8, and back on November 1.
fn new_york() -> Zone { tzdata.load("America/New_York") else panic("that's a zone") }

fn march_shifts(open: BusinessHours, time_zone: Zone) -> List<Span> {
  open.shifts(time_zone, samples.month(3), samples.month(3)).spans
}

test "a month runs from local midnight to local midnight" {
  expect month_span(new_york(), samples.month(3)) == span("03-01 05:00", "04-01 04:00")
  expect month_of(new_york(), minute_of(at("04-01 03:59"))) == samples.month(3)
  expect month_of(new_york(), minute_of(at("04-01 04:00"))) == samples.month(4)
}

test "business hours skip weekends and holidays, and follow the local clocks" {
  open = BusinessHours { ..office_hours(), holidays: [time.date(at("03-09 00:00"))] }
  expect march_shifts(open, new_york())[4..6]
    == [span("03-06 14:00", "03-06 22:00"), span("03-10 13:00", "03-10 21:00")]
}

test "a night shift belongs to the day on which it opens" {
  expect march_shifts(hours([:sat], "22:00", "06:00"), Zone.new_utc())[0]
    == span("02-28 22:00", "03-01 06:00")
}

test "whole days join up" {
  expect march_shifts(hours([:mon, :tue], "00:00", "00:00"), Zone.new_utc())[0]
    == span("03-02 00:00", "03-04 00:00")
}

test "a time that's skipped or repeated counts when the clocks first reach it" {
  expect march_shifts(hours([:sun], "02:45", "03:15"), new_york())[1]
    == span("03-08 07:00", "03-08 07:15")
  november = samples.month(11)
  expect hours([:sun], "01:30", "02:00").shifts(new_york(), november, november).spans[0]
    == span("11-01 05:30", "11-01 07:00")
}

test "a holiday cancels the night shift that opens on it, and not the one that ends on it" {
  nights = BusinessHours {
    ..hours([:mon, :tue], "22:00", "06:00"),
    holidays: [time.date(at("03-03 00:00"))],
  }

  expect march_shifts(nights, Zone.new_utc())[..2]
    == [span("03-02 22:00", "03-03 06:00"), span("03-09 22:00", "03-10 06:00")]
}

test "the last day of the last month has its shift" {
  expect march_shifts(office_hours(), Zone.new_utc()).last() == span("03-31 09:00", "03-31 17:00")
}

test "months run over a year's end, and February has its leap day" {
  months = months_through(YearMonth { year: 2027, month: 12 }, YearMonth { year: 2028, month: 2 })
  expect months.map(month => month_span(new_york(), month)).map(window => window.end - window.start)
    == [31 * 1440, 31 * 1440, 29 * 1440]
}
