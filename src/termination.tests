import ./contracts { OutageLimit, Run, Window }
import ./samples
import ./service { MonthlyService }

// There's a character for each month from January, and an x is a month with 100 minutes of outage.
fn history(marks: Str) -> List<Assessment> {
  months = marks.bytes.map(mark => MonthlyService {
    total_minutes: 43_200,
    outage_minutes: if mark == 'x' { 100 } else { 0 },
    missed_targets: 0,
    target_credit_cents: 0,
  })

  credits.assess(samples.acme(), months)
}

fn found(condition: Condition, before: Str, after: Str) -> List<Text> {
  months = List.filled_by(before.size, at => samples.month(at + 1))
  rights([condition], months, history(before), history(after))
    .map(right => "{right.month} {right.status.name}")
}

const three_in_a_row = Condition.bad_months_in_a_row(Run { count: 3 })

test "a month that turns bad can complete a run that ends later" {
  expect found(three_in_a_row, "x.x.", "xxx.") == ["2026-03 arisen"]
  expect found(three_in_a_row, "x..x", "xx.x").is_empty()
}

test "a right that was already held doesn't hide a new one, and a review can withdraw one" {
  expect found(three_in_a_row, "xxx.", "xxxx") == ["2026-03 already_held", "2026-04 arisen"]
  expect found(three_in_a_row, "xxx", "x.x") == ["2026-03 withdrawn"]
}

test "bad months count while they're in the window, and only a bad month completes it" {
  two_in_four = Condition.bad_months_within(Window { count: 2, months: 4 })
  expect found(two_in_four, ".....", "x..x.") == ["2026-04 arisen"]
  expect found(two_in_four, ".....", "x...x").is_empty()
  expect found(two_in_four, ".....", "xx...") == ["2026-02 arisen"]
  two_ever = Condition.bad_months_within(Window { count: 2, months: Int.max_value() })
  expect found(two_ever, ".....", "x...x") == ["2026-05 arisen"]
}

test "an outage has to be over the limit" {
  expect found(:monthly_outage(OutageLimit { over_minutes: 99 }), ".", "x") == ["2026-01 arisen"]
  expect found(:monthly_outage(OutageLimit { over_minutes: 100 }), ".", "x").is_empty()
}
