// What the tests read off a case's answer.
import ./review { Case, recalculate }

// The clocks of a case's one incident, and the cents that change hands.
pub data Outcome {
  response: Int,
  is_late: Bool = false,
  repair: Int,
  added: Int = 0,
  taken_back: Int = 0,
}

pub fn outcome(case: Case) -> Outcome {
  statement = recalculate(case)[0]
  incident = statement.incidents_after[0]
  expect statement.incidents_after.size == 1 and not incident.is_open
  Outcome {
    response: incident.response.minutes,
    is_late: incident.response.is_missed,
    repair: incident.repair.minutes,
    added: statement.additional_cents,
    taken_back: statement.clawback_cents,
  }
}

pub fn refusal(case: Case) -> Text? {
  _ = recalculate(case) catch e { return "{e}" }
  none
}
