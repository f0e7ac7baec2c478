import zone
import ./findings { Finding }
import ./grouping { rebuild }
import ./samples { acme, at, blame, month, office_hours, regrade, ticket }
import ./spans { minute_of }
import ./tickets { Ticket }

fn timed(subject: Ticket, findings: [Finding], contract: Contract = acme()) -> TimedIncident {
  as_of = at("03-10 12:00")
  shifts = office_hours().shifts(zone.Zone.new_utc(), month(3), month(3))
  time_incident(rebuild([subject], findings, as_of)[0], contract, shifts, minute_of(as_of))
}

fn over_a_weekend() -> Ticket {
  ticket("A", "03-06 16:00", [("03-09 09:30", :responded), ("03-09 11:00", :resolved)])
}

test "a regrade puts the weekend back on the clocks" {
  minor = timed(over_a_weekend(), [])
  expect minor.response
    == Reading { minutes: 90, target_minutes: 240, is_missed: false, credit_cents: 0 }
  expect minor.repair.minutes == 180 and not minor.is_outage

  severe = timed(over_a_weekend(), [regrade("A", "severe")])
  expect severe.response
    == Reading { minutes: 3930, target_minutes: 15, is_missed: true, credit_cents: 100 }
  expect severe.repair.minutes == 4020 and severe.repair.credit_cents == 200 and severe.is_outage
}

test "a wait on the customer comes off both clocks" {
  waited = ticket("A", "03-02 09:00", [
    ("03-02 09:10", :waiting_on_customer),
    ("03-04 10:00", :resumed),
    ("03-04 10:05", :responded),
    ("03-04 11:00", :resolved),
  ])
  incident = timed(waited, [regrade("A", each("minor", "severe"))])
  expect (incident.response.minutes, incident.repair.minutes) == (15, 70)
}

test "a target is met on its last minute" {
  expect not timed(ticket("A", "03-02 09:00", [("03-02 13:00", :resolved)]), []).response.is_missed
  expect timed(ticket("A", "03-02 09:00", [("03-02 13:01", :resolved)]), []).response.is_missed
}

test "the clocks of a ticket that nobody answered run until the review" {
  incident = timed(ticket("A", "03-09 15:00"), [])
  expect incident.is_open and incident.response.is_missed and not incident.repair.is_missed
  expect (incident.response.minutes, incident.repair.minutes) == (300, 300)
}

test "only the causes that the contract lists are excused" {
  excused = timed(over_a_weekend(), [regrade("A", "severe"), blame("A", :customer)])
  expect excused.is_excused and not excused.repair.is_missed and not excused.is_outage
  expect timed(over_a_weekend(), [regrade("A", "severe"), blame("A", :third_party)]).is_outage
}

test "a severity may promise nothing, but has to be in the contract" {
  var contract = acme()
  contract.severities["question"] = contracts.ServiceLevel {}
  expect not timed(over_a_weekend(), [regrade("A", "question")], contract).repair.is_missed
  expect timed(over_a_weekend(), [regrade("A", "question")]) fails contracts.ContractError {
    problem: :unknown_severity("A", "question"),
    ..,
  }
}
