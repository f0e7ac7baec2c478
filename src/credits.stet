// Turns each month's service into the credit that's due for it.
import ./contracts { AvailabilityTier, Cents, Contract, Minutes, PenaltyTier }
import ./service { MonthlyService }

pub data Assessment {
  outage_minutes: Minutes,
  missed_targets: Size,
  bad_months_in_a_row: Size,    // This month is included, so it's 0 for a good month.
  service_credit_cents: Cents,  // For missed targets and availability, before the cap.
  penalty_cents: Cents,         // Before the cap.
  due_cents: Cents,
}

pub fn Assessment.is_bad(self) -> Bool { @bad_months_in_a_row > 0 }

pub fn Assessment.is_cut_by_cap(self) -> Bool {
  @due_cents - @service_credit_cents < @penalty_cents
}

// The service credit is paid first, so the cap comes out of the penalty.
pub fn Assessment.payable_penalty_cents(self) -> Cents {
  max(@due_cents - @service_credit_cents, 0)
}

// Availability is the part of the month that wasn't an outage.
spec fn tiers_reached(contract: Contract, length: Int, outage_minutes: Int) -> [AvailabilityTier] {
  contract.availability.filter(
    tier => outage_minutes * 1_000_000 > (1_000_000 - tier.below_percent.units) * length
  )
}

// Says whether a month of this many minutes is bad, and what its service earns.
pub spec fn Assessment.follows_service(
  self,
  contract: Contract,
  length: Int,
  miss_cents: Int,
) -> Bool {
  opaque

  reached = tiers_reached(contract, length, @outage_minutes)
  has_many_misses = contract.misses_for_bad_month is some(limit) and @missed_targets >= limit
  (@bad_months_in_a_row > 0) == (reached.size > 0 or has_many_misses)
    and @service_credit_cents == miss_cents + (reached.map(tier => tier.credit_cents).max() else 0)
}

pub spec fn counts_runs(months: [Assessment]) -> Bool {
  every at, month in months {
    earlier = if at == 0 { 0 } else { months[at - 1].bad_months_in_a_row }
    month.bad_months_in_a_row == 0 or month.bad_months_in_a_row == earlier + 1
  }
}

// The months are consecutive, and the one before them is taken to be good.
pub fn assess(contract: Contract, months: [MonthlyService]) -> List<Assessment> {
  claim if succeeds { result.size == months.size and counts_runs(result) }
  claim if succeeds {
    every at, month in result {
      month.outage_minutes == months[at].outage_minutes
        and month.missed_targets == months[at].missed_targets
        and month.follows_service(
          contract,
          months[at].total_minutes,
          months[at].target_credit_cents,
        )
    }
  }

  claim if succeeds {
    every month in result { is_penalized(contract, month) and is_capped(contract, month) }
  }

  var assessments = List<Assessment>(), run: Size = 0
  for at, month in months {
    invariant assessments.size == at
      and run == if at == 0 { 0 } else { assessments[at - 1].bad_months_in_a_row }

    run = if is_bad_month(contract, month) { run + 1 } else { 0 }
    service_credit_cents = contract.add_up([
      month.target_credit_cents,
      availability_credit(contract.availability, month),
    ])
    penalty_cents = penalty(contract.repeat_penalties, run)
    assessments.push(Assessment {
      outage_minutes: month.outage_minutes,
      missed_targets: month.missed_targets,
      bad_months_in_a_row: run,
      service_credit_cents,
      penalty_cents,
      due_cents: min(
        contract.add_up([service_credit_cents, penalty_cents]),
        contract.monthly_cap_cents,
      ),
    })
  }

  assessments
}

pub spec fn is_penalized(contract: Contract, month: Assessment) -> Bool {
  is_largest_tier(contract.repeat_penalties, month.bad_months_in_a_row, month.penalty_cents)
}

spec fn is_largest_tier(tiers: [PenaltyTier], run: Int, cents: Int) -> Bool {
  opaque

  is_a_tier = any tier in tiers {
    tier.bad_months_in_a_row <= run and cents == tier.penalty_cents
  }

  (cents == 0 or is_a_tier) and every tier in tiers {
    if tier.bad_months_in_a_row <= run { cents >= tier.penalty_cents }
  }
}

// A month is due all that it earned, up to the cap.
pub spec fn is_capped(contract: Contract, month: Assessment) -> Bool {
  month.due_cents
    == min(month.service_credit_cents + month.penalty_cents, contract.monthly_cap_cents)
}

fn is_bad_month(contract: Contract, month: MonthlyService) -> Bool {
  contract.availability.any(tier => is_below(month, tier))
    or (contract.misses_for_bad_month is some(limit) and month.missed_targets >= limit)
}

// A Percent's units are millionths of the whole, so nothing is rounded.
fn is_below(month: MonthlyService, tier: AvailabilityTier) -> Bool {
  (month.total_minutes - month.outage_minutes) * 1_000_000
    < tier.below_percent.units * month.total_minutes
}

// Tiers don't add up. The month gets the largest of those that it reaches.
fn availability_credit(tiers: [AvailabilityTier], month: MonthlyService) -> Cents {
  tiers.filter(tier => is_below(month, tier)).map(tier => tier.credit_cents).max() else 0
}

fn penalty(tiers: [PenaltyTier], run: Size) -> Cents {
  claim is_largest_tier(tiers, run, result)

  // A good month is never penalized.
  claim if run == 0 { result == 0 }

  tiers.filter(tier => tier.bad_months_in_a_row <= run).map(tier => tier.penalty_cents).max() else 0
}
