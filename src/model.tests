// Compares the library with a model that walks through January to April an hour at a time. The
// model calls none of the library, and has the terms of `samples.acme` written into it.
import ./contracts { Contract, Run }
import ./incidents { Finding }
import ./review { Case, IssuedCredit, recalculate }
import ./samples { acme, at, blame, merge, regrade }
import ./tickets { Cause, Event, EventType, Ticket }

// Hours are counted from the start of 2026, which was a Thursday.
const month_starts = [0, 744, 1416, 2160, 2880]
const review_hour = 2300

type Slot = Int where 0 <= it <= 4
type Gap = Int where 0 <= it <= 12
type Lead = Int where 0 <= it <= 30
type Boundary = Int where 1 <= it <= 3
type Steps = List<(Gap, EventType)> where it.size <= 8
type Severity = minor | severe
type Issued = Int where 0 <= it <= 4000

// Tickets are reported shortly before a month ends, so that they overlap and cross into the next.
data Draft { boundary: Boundary, lead: Lead, severity: Severity, steps: Steps }
type Revision = regrade(Slot, Severity) | blame(Slot, Cause) | merge(Slot, Slot, Severity, Cause)

data ModelTicket {
  reported: Int,
  events: List<(Int, EventType)>,
  incident: Int,
  severity: Severity,
  cause: Cause = :vendor,
}

data ModelMonth {
  outage_hours: Int = 0,
  misses: Int = 0,
  credit: Int = 0,
  run: Int = 0,
  due: Int = 0,
}

// Steps that can't happen are left out. Refusing those is tested in tickets.tests.
fn model_ticket(draft: Draft, slot: Int) -> ModelTicket {
  reported = month_starts[draft.boundary] - draft.lead
  var hour = reported, latest = EventType.resumed, events = List<(Int, EventType)>()
  for (gap, step) in draft.steps {
    is_possible = match step {
      :resumed => latest is :waiting_on_customer
      :reopened => latest is :resolved
      :waiting_on_customer => latest is not :resolved
      :responded | :resolved => true
    }

    hour += gap
    if not is_possible { continue }
    events.push((hour, step))
    if step is not :responded { latest = step }
  }

  // Most tickets are resolved in the end, or nearly every month would be one long outage.
  if draft.lead % 5 != 4 { events.push((hour + 1, :resolved)) }
  ModelTicket { reported, events, incident: slot, severity: draft.severity }
}

fn ModelTicket.is_with_vendor(self, hour: Int) -> Bool {
  latest = @events.last_where(event => event.0 <= hour and event.1 is not :responded)
    else return hour >= @reported
  latest.1 is :resumed | :reopened
}

fn ModelTicket.is_answered(self, hour: Int) -> Bool {
  @events.any(event => event.0 <= hour and event.1 is :responded | :resolved)
}

fn revise(edit listed: List<ModelTicket>, revision: Revision) {
  was_in = listed.map(ticket => ticket.incident)
  for edit ticket in listed {
    match revision {
      :regrade(slot, severity) => if ticket.incident == was_in[slot] { ticket.severity = severity }
      :blame(slot, cause) => if ticket.incident == was_in[slot] { ticket.cause = cause }
      :merge(a, b, severity, cause) => if [was_in[a], was_in[b]].has(ticket.incident) {
        ticket = ModelTicket { ..ticket, incident: was_in[a], severity, cause }
      }
    }
  }
}

fn month_at(hour: Int) -> Int { month_starts.count(start => start <= hour) - 1 }

fn is_office_hour(hour: Int) -> Bool { (hour / 24 + 3) % 7 < 5 and 9 <= hour % 24 < 17 }

fn model_months(listed: [ModelTicket]) -> List<ModelMonth> {
  var months = List.filled(4, ModelMonth {}), hours_down = Set<Int>()
  for _, members in listed.group_by(ticket => ticket.incident) {
    if members[0].cause is :customer { continue }
    is_severe = members[0].severity is :severe
    start = members.map(ticket => ticket.reported).sorted()[0]
    var response = 0, repair = 0
    for hour in start..review_hour {
      if not is_severe and not is_office_hour(hour) { continue }
      if not members.any(ticket => ticket.is_with_vendor(hour)) { continue }
      repair += 60
      if not members.any(ticket => ticket.is_answered(hour)) { response += 60 }
      if is_severe { hours_down.add(hour) }
    }

    targets = if is_severe {
      [(response > 15, 100), (repair > 240, 200)]
    } else {
      [(response > 240, 10), (repair > 960, 20)]
    }

    for (is_missed, cents) in targets {
      if not is_missed { continue }
      months[month_at(start)].misses += 1
      months[month_at(start)].credit += cents
    }
  }

  for hour in hours_down { months[month_at(hour)].outage_hours += 1 }

  var run = 0
  for index, edit month in months {
    length = month_starts[index + 1] - month_starts[index]
    if month.outage_hours * 1000 > length { month.credit += 1000 }
    if month.outage_hours * 100 > length { month.credit += 1000 }
    run = if month.credit > 0 { run + 1 } else { 0 }
    month.run = run
    month.due = min(month.credit + [0, 0, 500, 900, 900][run], 3000)
  }

  months
}

fn moment(hour: Int) -> Moment { at("01-01 00:00") + 1h * hour }

fn real_ticket(ticket: ModelTicket) -> Ticket {
  Ticket {
    id: "{ticket.incident}",
    contract: "acme",
    severity: ticket.severity.name,
    reported_at: moment(ticket.reported),
    events: ticket.events.map(event => Event { at: moment(event.0), type: event.1 }),
  }
}

fn real_finding(revision: Revision) -> Finding {
  match revision {
    :regrade(slot, severity) => regrade("{slot}", severity.name)
    :blame(slot, cause) => blame("{slot}", cause)
    :merge(a, b, severity, cause) => merge(["{a}", "{b}"], severity.name, cause)
  }
}

test "the library agrees with the model" (
  drafts: [Draft; 5],
  revisions: List<Revision>,
  issued: [Issued; 4],
  allows_clawback: Bool,
) {
  var listed = List.filled_by(5, slot => model_ticket(drafts[slot], slot))
  termination: List<contracts.Condition> = [:bad_months_in_a_row(Run { count: 2 })]
  case = Case {
    as_of: moment(review_hour),
    contracts: [Contract { ..acme(), allows_clawback, termination }],
    tickets: listed.map(real_ticket),
    issued_credits: List.filled_by(4, index => IssuedCredit {
      contract: "acme",
      month: samples.month(index + 1),
      cents: issued[index],
    }),
    findings: revisions.map(real_finding),
  }

  statement = recalculate(case)[0]

  before = model_months(listed)
  for revision in revisions { revise(edit listed, revision) }
  after = model_months(listed)

  expect statement.months.size == 4
  for index, month in statement.months {
    (was, now) = (before[index], after[index])
    expect (month.before.due_cents, month.after.due_cents) == (was.due, now.due)
    expect month.after.outage_minutes == now.outage_hours * 60
    expect month.after.missed_targets == now.misses
    expect month.penalty_change_cents == max(now.due - now.credit, 0) - max(was.due - was.credit, 0)
    expect month.settlement.additional_cents == max(now.due - issued[index], 0)
    expect month.settlement.clawback_cents
      == if allows_clawback { max(issued[index] - now.due, 0) } else { 0 }

    statuses = statement.termination_rights
      .filter(right => right.month == month.month)
      .map(right => right.status.name)
    expect statuses.join(" ") == match (was.run >= 2, now.run >= 2) {
      (false, false) => ""
      (false, true) => "arisen"
      (true, false) => "withdrawn"
      (true, true) => "already_held"
    }
  }
}
