// The terms of a support contract.
import json { Json }
import tzdata
import zone { Zone }
import ./calendar { BusinessHours, Month }
import ./tickets { Cause }

pub type Cents = Int where it >= 0
pub type Minutes = Int where it >= 0
pub type Count = Int where it >= 1
pub type Percent = Decimal(4) where 0 <= it <= 100

pub data Contract is Json {
  id: Text,
  time_zone: Text = "UTC",
  business_hours: BusinessHours? = none,
  severities: Map<Text, ServiceLevel>,
  excused_causes: List<Cause> = [:customer],
  availability: List<AvailabilityTier> = [],
  misses_for_bad_month: Count? = 1,  // If it's none, only availability makes a month bad.
  repeat_penalties: List<PenaltyTier> = [],
  monthly_cap_cents: Cents,
  allows_clawback: Bool = false,
  termination: List<Condition> = [],
}

// What the vendor promises for incidents of one severity.
pub data ServiceLevel {
  clock: Coverage = :around_the_clock,
  response: Target? = none,
  repair: Target? = none,
  is_outage: Bool = false,
}

pub type Coverage = around_the_clock | business_hours

// An incident whose clock runs for longer than `minutes` earns the credit.
pub data Target { minutes: Minutes, credit_cents: Cents }

pub data AvailabilityTier { below_percent: Percent, credit_cents: Cents }
pub data PenaltyTier { bad_months_in_a_row: Count, penalty_cents: Cents }

// Meeting any one of its contract's conditions lets the customer leave.
pub type Condition =
  | bad_months_in_a_row(Run)
  | bad_months_within(Window)
  | monthly_outage(OutageLimit)

pub Condition is Json { tag = :member("type") }

pub data Run { count: Count }
pub data Window { count: Count, months: Count } where count <= months, "count is above months"
pub data OutageLimit { over_minutes: Minutes }

pub data ContractError { contract: Text, problem: Problem }

pub type Problem =
  | not_listed
  | listed_twice
  | unknown_time_zone(Text)
  | no_business_hours
  | unknown_severity(ticket: Text, severity: Text)
  | credit_after_review(Month)
  | year_out_of_range
  | amounts_too_large
  | unclear_time_zone(Text)

pub ContractError is Shown {
  fn text(self) -> Text {
    reason = match @problem {
      :not_listed => "a ticket, a finding or a credit names it, but it isn't listed"
      :listed_twice => "it's listed twice"
      :unknown_time_zone(name) if has_area(name) => "there's no time zone named {name}"
      :unknown_time_zone(name) => "there's no time zone named {name}: {time_zone_advice}"
      :unclear_time_zone(name) => "the time zone {name} isn't accepted: {time_zone_advice}"
      :no_business_hours => "a severity runs on business hours, but none are given"
      :unknown_severity(ticket, severity) => "it has no severity {severity}, for ticket {ticket}"
      :credit_after_review(month) => "a credit was issued for {month}, which is after as_of"
      :year_out_of_range => "its tickets and as_of must be in the years 1 to 9998"
      :amounts_too_large => "its amounts are too large to add up"
    }

    "contract {@contract}: {reason}"
  }
}

internal fn Contract.error(self, problem: Problem) -> ContractError {
  ContractError { contract: @id, problem }
}

// The database has names such as EST, which looks like New York's but has no summer time. So apart
// from UTC, a name with no area is refused.
internal fn Contract.load_time_zone(self) -> Zone {
  claim if succeeds { identical(tzdata.load(@time_zone), some(result)) }

  loaded = tzdata.load(@time_zone) else fail @error(:unknown_time_zone(@time_zone))
  if @time_zone != "UTC" and not has_area(@time_zone) {
    fail @error(:unclear_time_zone(@time_zone))
  }

  loaded
}

// In America/New_York, the area is America.
fn has_area(time_zone: Str) -> Bool { time_zone.contains("/") }

const time_zone_advice: Str = "give a place such as America/New_York"

internal fn Contract.add_up(self, amounts: [Cents]) -> Cents {
  claim fails == (amounts.sum() > Int.max_value())
  claim if succeeds { result == amounts.sum() }

  var total: Cents = 0
  for amount in amounts {
    total = total.checked_add(amount) else fail @error(:amounts_too_large)
  }

  total
}
