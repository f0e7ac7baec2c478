// Builders that the tests share.
import time
import ./calendar { BusinessHours, Month, Weekday }
import ./contracts { AvailabilityTier, Cents, Contract, PenaltyTier, ServiceLevel, Target }
import ./corrections { CorrectedPeriod, DisregardResponse }
import ./findings { Finding, Merge, Reattribute, Regrade }
import ./review { IssuedCredit }
import ./spans { Minute, Span, minute_of }
import ./tickets { Cause, Event, EventType, Ticket }

// Reads a time in 2026 and in UTC, such as "03-02 09:00" or "03-02 09:00:30". March 2 is a Monday.
pub fn at(when: Str) -> Moment {
  seconds = if when.count(":") == 1 { ":00" } else { "" }
  time.parse("2026-{when.replace(" ", "T")}{seconds}Z") else panic("a test's time is valid")
}

pub fn span(start: Str, end: Str) -> Span {
  Span { start: minute_of(at(start)), end: minute_of(at(end)) }
}

pub fn between(a: Minute, b: Minute) -> Span { Span { start: min(a, b), end: max(a, b) } }

pub fn ticket(id: Str, reported: Str, events: [(Str, EventType)] = []) -> Ticket {
  Ticket {
    id,
    contract: "acme",
    severity: "minor",
    reported_at: at(reported),
    events: events.map(event => Event { at: at(event.0), type: event.1 }),
  }
}

pub fn severe(id: Str, reported: Str, events: [(Str, EventType)] = []) -> Ticket {
  Ticket { ..ticket(id, reported, events), severity: "severe" }
}

pub fn regrade(id: Str, severity: Str) -> Finding { :regrade(Regrade { ticket: id, severity }) }

pub fn merge(ids: [Text], severity: Str, cause: Cause? = none) -> Finding {
  :merge(Merge { tickets: ids, severity, cause })
}

pub fn blame(id: Str, cause: Cause) -> Finding { :reattribute(Reattribute { ticket: id, cause }) }

pub fn transfer(id: Str, to: Str) -> Finding {
  :reattribute(Reattribute { ticket: id, contract: to })
}

pub fn vendor_time(id: Str, from: Moment, until: Moment) -> Finding {
  :vendor_time(CorrectedPeriod { ticket: id, from, until })
}

pub fn customer_time(id: Str, from: Moment, until: Moment) -> Finding {
  :customer_time(CorrectedPeriod { ticket: id, from, until })
}

pub fn disregard(id: Str, when: Moment) -> Finding {
  :disregard_response(DisregardResponse { ticket: id, at: when })
}

pub fn hours(days: [Weekday], opens: Str, closes: Str) -> BusinessHours {
  BusinessHours {
    days,
    opens: time.TimeOfDay.parse(opens) else panic("a test's time is valid"),
    closes: time.TimeOfDay.parse(closes) else panic("a test's time is valid"),
  }
}

pub fn office_hours() -> BusinessHours { hours([:mon, :tue, :wed, :thu, :fri], "09:00", "17:00") }

pub fn month(number: time.Month) -> Month { time.YearMonth { year: 2026, month: number } }

pub fn credit(number: Int, cents: Cents, contract: Str = "acme") -> IssuedCredit {
  IssuedCredit { contract, month: month(number), cents }
}

pub fn acme() -> Contract {
  minor = ServiceLevel {
    clock: :business_hours,
    response: Target { minutes: 240, credit_cents: 10 },
    repair: Target { minutes: 960, credit_cents: 20 },
  }

  severe = ServiceLevel {
    response: Target { minutes: 15, credit_cents: 100 },
    repair: Target { minutes: 240, credit_cents: 200 },
    is_outage: true,
  }

  Contract {
    id: "acme",
    business_hours: office_hours(),
    severities: Map.of_pairs([("minor", minor), ("severe", severe)]),
    availability: [
      AvailabilityTier { below_percent: 99, credit_cents: 2000 },
      AvailabilityTier { below_percent: 99.9, credit_cents: 1000 },
    ],
    repeat_penalties: [
      PenaltyTier { bad_months_in_a_row: 2, penalty_cents: 500 },
      PenaltyTier { bad_months_in_a_row: 3, penalty_cents: 900 },
    ],
    monthly_cap_cents: 3000,
  }
}
