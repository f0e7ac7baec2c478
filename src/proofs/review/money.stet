// The lemma for `has_fair_balance`.
part of review

// If each month is settled fairly, what they add less what they take back is a fair balance.
proof fn settlements_add_up(contract: Contract, months: [MonthlyChange]) {
  require every month in months { is_settled(contract, month) }

  spec added = months.sum(month => month.settlement.additional_cents)
  spec taken_back = months.sum(month => month.settlement.clawback_cents)
  claim is_fair_balance(contract, months, added - taken_back)

  if months.size > 0 { settlements_add_up(contract, months[..months.size - 1]) }
}
