import ./samples { acme }

fn served(outage_minutes: Minutes = 0, missed_targets: Size = 0) -> MonthlyService {
  MonthlyService {
    total_minutes: 43_200,
    outage_minutes,
    missed_targets,
    target_credit_cents: 100 * missed_targets,
  }
}

test "a month earns the largest tier that it's strictly below" {
  due = [0, 43, 44, 432, 433].map(minutes => assess(acme(), [served(minutes)])[0].due_cents)
  expect due == [0, 0, 1000, 1000, 2000]
}

test "penalties grow with a run of bad months, and a good month ends it" {
  bad = served(missed_targets: 1)
  months = assess(acme(), [bad, served(44), bad, bad, served(), bad])
  expect months.map(month => month.bad_months_in_a_row) == [1, 2, 3, 4, 0, 1]
  expect months.map(month => month.penalty_cents) == [0, 500, 900, 900, 0, 0]
}

test "the cap comes out of the penalty first" {
  months = assess(acme(), [served(500), served(500, 7), served(500, 11)])
  expect months.map(month => month.due_cents) == [2000, 3000, 3000]
  expect months.map(month => month.payable_penalty_cents()) == [0, 300, 0]
}

test "the contract says how many misses make a month bad" {
  months = [served(0, 1), served(0, 2), served(44)]
  two = Contract { ..acme(), misses_for_bad_month: 2 }
  expect assess(two, months).map(month => month.is_bad()) == [false, true, true]
  availability_only = Contract { ..acme(), misses_for_bad_month: none }
  expect assess(availability_only, months).map(month => month.is_bad()) == [false, false, true]
}
