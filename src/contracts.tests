import ./example_case { example_with }
import ./review { Case, recalculate }
import ./samples { acme, at }

// Reads the smallest contract, with one more field.
fn is_accepted(field: Str) -> Bool {
  text = `{"id": "acme", "severities": {}, "monthly_cap_cents": 0, ` + field + `}`
  json.try_decode<Contract>(text) is not none
}

test is_accepted {
  `"availability": [{"below_percent": 100, "credit_cents": 1}]`              => true
  `"availability": [{"below_percent": 100.0001, "credit_cents": 1}]`         => false
  `"termination": [{"type": "bad_months_in_a_row", "count": 1}]`             => true
  `"termination": [{"type": "bad_months_in_a_row", "count": 0}]`             => false
  `"termination": [{"type": "bad_months_within", "count": 3, "months": 3}]`  => true
  `"termination": [{"type": "bad_months_within", "count": 4, "months": 3}]`  => false
  `"business_hours": {"days": ["mon"], "opens": "09:00", "closes": "17:00"}` => true
  `"business_hours": {"days": [], "opens": "09:00", "closes": "17:00"}`      => false
}

test "a contract that names no time zone goes by UTC" { expect acme().time_zone == "UTC" }

fn case_in(time_zone: Str) -> Case {
  Case {
    ..example_with([]),
    as_of: at("03-31 00:00"),
    contracts: [Contract { ..acme(), time_zone }],
  }
}

// People write what their clocks show, such as EST, and mean the place.
test "an abbreviation is accepted only if it keeps time all year with each place that uses it" {
  seasons = [at("01-15 12:00"), at("07-15 12:00")]
  for name in tzdata.names() {
    place = tzdata.load(name) else panic("that's a zone")
    for abbreviation in seasons.map(when => place.offset_at(when).name) {
      _ = recalculate(case_in(abbreviation)) catch ContractError(_) { continue }

      accepted = tzdata.load(abbreviation) else panic("it was accepted")
      for when in seasons {
        expect (name, accepted.to_local(when)) == (name, place.to_local(when))
      }
    }
  }
}

test "of the known time zones, just UTC and those with a slash are accepted" {
  for name in tzdata.names() {
    case = case_in(name)
    if name == "UTC" or name.contains("/") {
      expect recalculate(case) succeeds
    } else {
      expect recalculate(case) fails ContractError { contract: "acme", .. }
    }
  }
}
