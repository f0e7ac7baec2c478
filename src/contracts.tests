// Reads the smallest contract, with one more field.
fn is_accepted(field: Str) -> Bool {
  text = `{"id": "acme", "severities": {}, "monthly_cap_cents": 0, ` + field + `}`
  json.try_decode<Contract>(text) is not none
}

test is_accepted {
  `"availability": [{"below_percent": 100, "credit_cents": 1}]`              => true
  `"availability": [{"below_percent": 100.0001, "credit_cents": 1}]`         => false
  `"termination": [{"type": "bad_months_in_a_row", "count": 1}]`             => true
  `"termination": [{"type": "bad_months_in_a_row", "count": 0}]`             => false
  `"termination": [{"type": "bad_months_within", "count": 3, "months": 3}]`  => true
  `"termination": [{"type": "bad_months_within", "count": 4, "months": 3}]`  => false
  `"business_hours": {"days": ["mon"], "opens": "09:00", "closes": "17:00"}` => true
  `"business_hours": {"days": [], "opens": "09:00", "closes": "17:00"}`      => false
}
