import ./findings { Finding }
import ./grouping { rebuild }
import ./samples { acme, at, merge, regrade, ticket }
import ./tickets { Ticket }

fn march_and_april(
  listed: [Ticket],
  findings: [Finding],
  contract: Contract = acme(),
) -> List<MonthlyService> {
  as_of = at("04-20 00:00")
  timeframe =
    Timeframe.new(contract, Zone.new_utc(), samples.month(3), samples.month(4), minute_of(as_of))
  measure(contract, rebuild(listed, findings, as_of), timeframe).months
}

fn around_midnight() -> List<Ticket> {
  [
    ticket("A", "03-31 22:00", [("04-01 01:00", :resolved)]),
    ticket("B", "04-01 00:30", [("04-01 03:00", :resolved)]),
  ]
}

test "minor tickets aren't an outage" {
  months = march_and_april(around_midnight(), [])
  expect months.map(month => (month.total_minutes, month.outage_minutes))
    == [(44_640, 0), (43_200, 0)]
}

test "outages that overlap count once even if they aren't merged, and are split between months" {
  months = march_and_april(around_midnight(), [regrade("A", "severe"), regrade("B", "severe")])
  expect months.map(month => month.outage_minutes) == [120, 180]
  expect months.map(month => (month.missed_targets, month.target_credit_cents))
    == [(1, 100), (1, 100)]
}

test "a merged incident misses each target once, in the month of its earliest report" {
  months = march_and_april(around_midnight(), [merge(["B", "A"], "severe")])
  expect months.map(month => month.outage_minutes) == [120, 180]
  expect months.map(month => (month.missed_targets, month.target_credit_cents))
    == [(2, 300), (0, 0)]
}

test "credits too large to add up are refused" {
  var contract = acme()
  target = contracts.Target { minutes: 0, credit_cents: Int.max_value() }
  contract.severities["minor"] = contracts.ServiceLevel { response: target, repair: target }
  expect march_and_april(around_midnight(), [], contract) fails contracts.ContractError {
    problem: :amounts_too_large,
    ..,
  }
}
