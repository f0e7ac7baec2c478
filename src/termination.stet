// Finds the months that give the customer a right to leave, and what the review did to each right.
import ./calendar { Month }
import ./contracts { Condition }
import ./credits { Assessment }

pub data Right { month: Month, condition: Condition, status: Status }

pub type Status = arisen | already_held | withdrawn

table status_of(was_met: Bool, is_met_now: Bool) -> Status? {
  false | true  => :arisen
  true  | true  => :already_held
  true  | false => :withdrawn
  false | false => none
}

// Whether the month at this position completes the condition.
fn is_met(condition: Condition, months: [Assessment], at: Size) -> Bool {
  require at < months.size

  match condition {
    :bad_months_in_a_row(run) => months[at].bad_months_in_a_row >= run.count
    :bad_months_within(window) => months[at].is_bad()
      and months[..at + 1].last_items(window.months).count(month => month.is_bad()) >= window.count
    :monthly_outage(limit) => months[at].outage_minutes > limit.over_minutes
  }
}

pub fn rights(
  conditions: [Condition],
  months: [Month],
  before: [Assessment],
  after: [Assessment],
) -> List<Right> {
  require before.size == months.size, after.size == months.size

  // No right is kept from the customer.
  claim every at, month in months {
    every condition in conditions {
      if is_met(condition, after, at) {
        result.has(Right {
          month,
          condition,
          status: if is_met(condition, before, at) { :already_held } else { :arisen },
        })
      }
    }
  }

  // No right is made up, or withdrawn while its condition is still met.
  claim every right in result {
    conditions.has(right.condition) and any at, month in months {
      month == right.month
        and is_met(right.condition, after, at) == (right.status is not :withdrawn)
        and is_met(right.condition, before, at) == (right.status is not :arisen)
    }
  }

  var found = List<Right>()
  for at, month in months {
    for condition in conditions {
      status = status_of(is_met(condition, before, at), is_met(condition, after, at)) else continue
      found.push(Right { month, condition, status })
    }
  }

  found
}
