// Finds the months that give the customer a right to leave, and what the review did to each right.
import ./calendar { Month, are_consecutive }
import ./contracts { Condition }
import ./credits { Assessment, counts_runs }

pub data Right { month: Month, condition: Condition, status: Status }

pub type Status = arisen | already_held | withdrawn

table status_of(was_met: Bool, is_met_now: Bool) -> Status? {
  false | true  => :arisen
  true  | true  => :already_held
  true  | false => :withdrawn
  false | false => none
}

spec fn is_bad(month: Assessment) -> Bool { month.bad_months_in_a_row > 0 }

spec fn ends_bad_run(months: [Assessment], at: Int, count: Int) -> Bool {
  count <= at + 1 <= months.size and every i in at + 1 - count..at + 1 { is_bad(months[i]) }
}

// Whether the month at this position completes the condition.
spec fn completes(condition: Condition, months: [Assessment], at: Int) -> Bool {
  opaque

  month = months.get(at) else return false
  match condition {
    :bad_months_in_a_row(run) => ends_bad_run(months, at, run.count)
    :bad_months_within(window) => is_bad(month)
      and months[max(at + 1 - window.months, 0)..at + 1].count(other => is_bad(other))
        >= window.count
    :monthly_outage(limit) => month.outage_minutes > limit.over_minutes
  }
}

proof fn run_counts_back(months: [Assessment], at: Int, count: Int) {
  require counts_runs(months), 0 <= at < months.size, count >= 1
  claim (months[at].bad_months_in_a_row >= count) == ends_bad_run(months, at, count)
  decreases at

  if at > 0 and count > 1 { run_counts_back(months, at - 1, count - 1) }
}

fn is_met(condition: Condition, months: [Assessment], at: Size) -> Bool {
  require at < months.size
  proved require counts_runs(months)
  claim result == completes(condition, months, at)

  proof if condition is :bad_months_in_a_row(run) { run_counts_back(months, at, run.count) }
  match condition {
    :bad_months_in_a_row(run) => months[at].bad_months_in_a_row >= run.count
    :bad_months_within(window) => months[at].is_bad()
      and months[..at + 1].last_items(window.months).count(month => month.is_bad()) >= window.count
    :monthly_outage(limit) => months[at].outage_minutes > limit.over_minutes
  }
}

pub spec fn are_the_rights(
  listed: [Right],
  conditions: [Condition],
  months: [Month],
  before: [Assessment],
  after: [Assessment],
) -> Bool {
  opaque

  // No right is kept from the customer, or lost without a word.
  is_complete = every at, month in months {
    every condition in conditions {
      was_met = completes(condition, before, at)
      if completes(condition, after, at) {
        listed.has(Right {
          month,
          condition,
          status: if was_met { :already_held } else { :arisen },
        })
      } else {
        not was_met or listed.has(Right { month, condition, status: :withdrawn })
      }
    }
  }

  has_no_repeats = listed.all_distinct(right => (right.month, right.condition))

  // No right is made up, or withdrawn while its condition is still met.
  is_complete and has_no_repeats and every right in listed {
    conditions.has(right.condition) and any at, month in months {
      month == right.month
        and completes(right.condition, after, at) == (right.status is not :withdrawn)
        and completes(right.condition, before, at) == (right.status is not :arisen)
    }
  }
}

pub fn rights(
  conditions: [Condition],
  months: [Month],
  before: [Assessment],
  after: [Assessment],
) -> List<Right> {
  require before.size == months.size, after.size == months.size
  proved require are_consecutive(months), counts_runs(before), counts_runs(after)
  claim are_the_rights(result, conditions, months, before, after)

  var found = List<Right>()
  for at, month in months {
    invariant found.all_distinct(right => (right.month, right.condition))

    for position, condition in conditions {
      invariant every right in found {
        months[..at].has(right.month)
          or (right.month == month and conditions[..position].has(right.condition))
      }

      if conditions[..position].has(condition) { continue }
      status = status_of(is_met(condition, before, at), is_met(condition, after, at)) else continue
      found.push(Right { month, condition, status })
    }
  }

  found
}
