// Compares the library with a model that walks through January to April an hour at a time. The
// model calls none of the library, and has the terms of `samples.acme` written into it.
import ./clocks { TimedIncident }
import ./contracts { Condition, Contract, OutageLimit, Run, Window }
import ./credits { Assessment }
import ./findings { Finding }
import ./recredit/rows { row_ends }
import ./recredit/summary { summarize }
import ./review { Case, IssuedCredit, Statement, recalculate }
import ./samples {
  acme, at, blame, customer_time, disregard, merge, regrade, transfer, vendor_time,
}
import ./termination { Right }
import ./tickets { Cause, Event, EventType, Ticket }

// Hours are counted from the start of 2026, which was a Thursday.
const month_starts = [0, 744, 1416, 2160, 2880]
const review_hour = 2300

type Slot = Int where 0 <= it <= 4
type Gap = Int where 0 <= it <= 12
type Lead = Int where 0 <= it <= 30
type Boundary = Int where 1 <= it <= 3
type Steps = List<(Gap, EventType)> where it.size <= 8
type Severity = minor | severe
type Issued = Int where 0 <= it <= 4000

type Party = acme | globex
type Place = utc | tokyo | new_york

// What differs between the two contracts. A month may have had no credit at all.
data Terms { place: Place, allows_clawback: Bool, issued: [Issued?; 4] }

// Tickets are reported shortly before a month ends, so that they overlap and cross into the next.
data Draft { party: Party, boundary: Boundary, lead: Lead, severity: Severity, steps: Steps }

type Revision =
  | regrade(Slot, Severity)
  | blame(Slot, Cause)
  | transfer(Slot, Party)
  | merge(Slot, Slot, Severity, Cause)
  | correct(Slot, Correction)

type Side = vendor | customer

// A period starts `Lead` hours into its incident, and lasts an hour more than `Gap`.
type Correction = period(Side, Lead, Gap) | disregard(response: Gap)

data ModelTicket {
  id: Text,
  reported: Int,
  events: List<(Int, EventType)>,
  incident: Int,
  party: Party,
  severity: Severity,
  cause: Cause = :vendor,
  disregarded: List<Int> = [],
  // These are its whole incident's hours.
  running: Set<Int> = Set(),
  vendor_hours: Set<Int> = Set(),
}

data ModelIncident {
  tickets: List<Text>,
  severity: Text,
  cause: Cause,
  started_at: Moment,
  is_open: Bool,
  response: Int,
  repair: Int,
  added: Int,
  removed: Int,
}

data ModelMonth {
  outage_minutes: Int = 0,
  misses: Int = 0,
  credit: Int = 0,
  run: Int = 0,
  penalty: Int = 0,
  due: Int = 0,
}

// What one contract got, before or after the review. It has all four months.
data ModelService {
  incidents: List<ModelIncident>,
  running: Map<Text, Set<Int>>,  // The hours of each ticket's incident.
  months: List<ModelMonth>,
  first_month: Int,
}

// Steps that can't happen are left out. Refusing those is tested in tickets.tests.
fn model_ticket(draft: Draft, slot: Int) -> ModelTicket {
  reported = month_starts[draft.boundary] - draft.lead
  var hour = reported, latest = EventType.resumed, events = List<(Int, EventType)>()
  var repeats = Set<Int>(), restarts = Set<Int>()
  for (gap, step) in draft.steps {
    is_possible = match step {
      :resumed => latest is :waiting_on_customer
      :reopened => latest is :resolved
      :waiting_on_customer => latest is not :resolved
      :responded | :resolved => true
    }

    hour += gap
    if not is_possible { continue }

    // A repeat can't have the same time as a restart. Refusing that is tested in order.tests.
    is_repeat = step == latest
    is_restart = step is :resumed | :reopened
    if (is_repeat and restarts.has(hour)) or (is_restart and repeats.has(hour)) { hour += 1 }
    if is_repeat { repeats.add(hour) }
    if is_restart { restarts.add(hour) }

    events.push((hour, step))
    if step is not :responded { latest = step }
  }

  // Most tickets are resolved in the end, or nearly every month would be one long outage.
  if draft.lead % 5 != 4 { events.push((hour + 1, :resolved)) }
  var ticket = ModelTicket {
    id: "{slot}",
    reported,
    events,
    incident: slot,
    party: draft.party,
    severity: draft.severity,
  }

  for when in reported..review_hour {
    if ticket.is_with_vendor(when) { ticket.running.add(when) }
  }

  ticket
}

fn ModelTicket.is_with_vendor(self, hour: Int) -> Bool {
  latest = @events.last_where(event => event.0 <= hour and event.1 is not :responded)
    else return hour >= @reported
  latest.1 is :resumed | :reopened
}

fn ModelTicket.is_resolved(self) -> Bool {
  @events.last_where(event => event.1 is not :responded) is some((_, :resolved))
}

fn ModelTicket.is_open(self, hour: Int) -> Bool {
  latest = @events.last_where(event => event.0 <= hour and event.1 is not :responded)
  hour >= @reported and latest is not some((_, :resolved))
}

// Whether this ticket has answered the incident that `members` make up.
fn ModelTicket.has_answered(self, members: [ModelTicket], hour: Int) -> Bool {
  @events.any(
    ((when, step)) => when <= hour and match step {
      :responded => not @disregarded.has(when)
      :resolved => not @vendor_hours.has(when)
        and not members.any(other => other.id != @id and other.is_open(when))
      else => false
    }
  )
}

// Applies the revision to the model, and returns the findings that say the same.
fn revise(edit listed: List<ModelTicket>, revision: Revision) -> List<Finding> {
  was = copy listed
  for edit ticket in listed {
    is_with = was.map(other => other.incident == ticket.incident)
    match revision {
      :regrade(slot, severity) => if is_with[slot] { ticket.severity = severity }
      :blame(slot, cause) => if is_with[slot] { ticket.cause = cause }
      :transfer(slot, party) => if is_with[slot] { ticket.party = party }
      :merge(a, b, severity, cause) => if is_with[a] or is_with[b] {
        ticket = ModelTicket {
          ..ticket,
          incident: was[a].incident,
          party: was[a].party,
          severity,
          cause,
          running: was[a].running.union(was[b].running),
          vendor_hours: was[a].vendor_hours.union(was[b].vendor_hours),
        }
      }
      :correct(_, _) => {}
    }
  }

  match revision {
    :regrade(slot, severity) => [regrade("{slot}", severity.name)]
    :blame(slot, cause) => [blame("{slot}", cause)]
    :transfer(slot, party) => [transfer("{slot}", party.name)]
    :correct(slot, correction) => correct(edit listed, slot, correction)
    // Refusing a merge that names a ticket twice is tested in grouping.tests.
    :merge(a, b, severity, cause) if a == b => [regrade("{a}", severity.name), blame("{a}", cause)]
    :merge(a, b, severity, cause) => {
      // Refusing a merge across contracts is tested in grouping.tests.
      merged = merge(["{a}", "{b}"], severity.name, cause)
      if was[a].party == was[b].party {
        [merged]
      } else {
        [transfer("{b}", was[a].party.name), merged]
      }
    }
  }
}

// Only corrections that fit are made. Refusing the others is tested in corrections.tests.
fn correct(edit listed: List<ModelTicket>, slot: Slot, correction: Correction) -> List<Finding> {
  match correction {
    :period(side, lead, gap) => {
      incident = listed[slot].incident
      members = listed.filter(ticket => ticket.incident == incident)
      from = members.map(ticket => ticket.reported).sorted()[0] + lead
      hours = Set.of(List.filled_by(gap + 1, index => from + index))
      for edit ticket in listed {
        if ticket.incident != incident { continue }
        if side is :vendor {
          ticket.running.add_all(hours)
          ticket.vendor_hours.add_all(hours)
        } else {
          ticket.running = ticket.running.difference(hours)
        }
      }

      match side {
        :vendor => [vendor_time("{slot}", moment(from), moment(from + hours.size))]
        :customer => [customer_time("{slot}", moment(from), moment(from + hours.size))]
      }
    }
    :disregard(which) => {
      responses = listed[slot].events.filter(event => event.1 is :responded)
      if responses.is_empty() { return [] }
      hour = responses[which % responses.size].0
      listed[slot].disregarded.push(hour)
      [disregard("{slot}", moment(hour))]
    }
  }
}

fn zone_name(place: Place) -> Text {
  match place {
    :utc => "UTC"
    :tokyo => "Asia/Tokyo"
    :new_york => "America/New_York"
  }
}

// New York's clocks go forward at 07:00 UTC on March 8.
fn local_hour(place: Place, hour: Int) -> Int {
  match place {
    :utc => hour
    :tokyo => hour + 9
    :new_york => if hour < month_starts[2] + 7 * 24 + 7 { hour - 5 } else { hour - 4 }
  }
}

fn month_at(place: Place, hour: Int) -> Int {
  month_starts.count(start => start <= local_hour(place, hour)) - 1
}

fn is_office_hour(hour: Int) -> Bool { (hour / 24 + 3) % 7 < 5 and 9 <= hour % 24 < 17 }

fn model_service(listed: [ModelTicket], party: Party, place: Place) -> ModelService {
  var months = List.filled(4, ModelMonth {}), hours_down = Set<Int>()
  var incidents = List<ModelIncident>(), first_month = month_at(place, review_hour)
  for _, members in listed.group_by(ticket => ticket.incident) {
    if members[0].party != party { continue }
    is_excused = members[0].cause is :customer
    is_severe = members[0].severity is :severe
    start = members.map(ticket => ticket.reported).sorted()[0]
    var response = 0, repair = 0, added = 0, removed = 0
    for hour in start..review_hour {
      is_running = members[0].running.has(hour)
      is_on_record = members.any(ticket => ticket.is_with_vendor(hour))
      if is_running and not is_on_record { added += 60 }
      if is_on_record and not is_running { removed += 60 }
      if not is_severe and not is_office_hour(local_hour(place, hour)) { continue }
      if not is_running { continue }
      repair += 60
      if not members.any(ticket => ticket.has_answered(members, hour)) { response += 60 }
      if is_severe and not is_excused { hours_down.add(hour) }
    }

    first_month = min(first_month, month_at(place, start))
    incidents.push(ModelIncident {
      tickets: members.map(ticket => ticket.id),
      severity: members[0].severity.name,
      cause: members[0].cause,
      started_at: moment(start),
      is_open: not members.all(ticket => ticket.is_resolved()),
      response,
      repair,
      added,
      removed,
    })

    targets = if is_severe {
      [(response > 15, 100), (repair > 240, 200)]
    } else {
      [(response > 240, 10), (repair > 960, 20)]
    }

    for (is_missed, cents) in targets {
      if not is_missed or is_excused { continue }
      months[month_at(place, start)].misses += 1
      months[month_at(place, start)].credit += cents
    }
  }

  for hour in hours_down { months[month_at(place, hour)].outage_minutes += 60 }

  var run = 0
  for index, edit month in months {
    var length = (month_starts[index + 1] - month_starts[index]) * 60
    if place is :new_york and index == 2 { length -= 60 }
    if month.outage_minutes * 1000 > length { month.credit += 1000 }
    if month.outage_minutes * 100 > length { month.credit += 1000 }
    run = if month.credit > 0 { run + 1 } else { 0 }
    month.run = run
    month.penalty = [0, 0, 500, 900, 900][run]
    month.due = min(month.credit + month.penalty, 3000)
  }

  ModelService {
    incidents: incidents.sorted_by(incident => incident.started_at),
    running: Map.of(listed, ticket => (ticket.id, ticket.running)),
    months,
    first_month,
  }
}

const conditions: List<Condition> = [
  :bad_months_in_a_row(Run { count: 2 }),
  :bad_months_within(Window { count: 2, months: 3 }),
  :monthly_outage(OutageLimit { over_minutes: 300 }),
]

// Whether this month meets each of `conditions`.
fn conditions_met(months: [ModelMonth], index: Int) -> [Bool; 3] {
  is_bad = [0, 1, 2].map(ago => ago <= index and months[index - ago].credit > 0)
  [
    is_bad[0] and is_bad[1],
    is_bad[0] and (is_bad[1] or is_bad[2]),
    months[index].outage_minutes > 300,
  ]
}

fn moment(hour: Int) -> Moment { at("01-01 00:00") + 1h * hour }

fn real_ticket(ticket: ModelTicket) -> Ticket {
  Ticket {
    id: ticket.id,
    contract: ticket.party.name,
    severity: ticket.severity.name,
    reported_at: moment(ticket.reported),
    events: ticket.events.map(event => Event { at: moment(event.0), type: event.1 }),
  }
}

fn add_party(edit case: Case, party: Party, terms: Terms) {
  case.contracts.push(Contract {
    ..acme(),
    id: party.name,
    time_zone: zone_name(terms.place),
    allows_clawback: terms.allows_clawback,
    termination: conditions,
  })

  for index, issued in terms.issued {
    cents = issued else continue
    case.issued_credits.push(IssuedCredit {
      contract: party.name,
      month: samples.month(index + 1),
      cents,
    })
  }
}

fn seen_incident(incident: TimedIncident) -> ModelIncident {
  ModelIncident {
    tickets: incident.tickets,
    severity: incident.severity,
    cause: incident.cause,
    started_at: incident.started_at,
    is_open: incident.is_open,
    response: incident.response.minutes,
    repair: incident.repair.minutes,
    added: incident.added_minutes,
    removed: incident.removed_minutes,
  }
}

fn seen_month(month: Assessment) -> ModelMonth {
  ModelMonth {
    outage_minutes: month.outage_minutes,
    misses: month.missed_targets,
    credit: month.service_credit_cents,
    run: month.bad_months_in_a_row,
    penalty: month.penalty_cents,
    due: month.due_cents,
  }
}

fn check_line(index: Int, cents: Int) -> Text {
  amount = "{cents / 100}.{(cents % 100).zero_pad(2)}"
  "Check the case: 2026-0{index + 1} is overpaid by {amount} with or without this review"
}

fn expect_agreement(statement: Statement, terms: Terms, before: ModelService, after: ModelService) {
  expect statement.incidents_before.map(seen_incident) == before.incidents
  expect statement.incidents_after.map(seen_incident) == after.incidents

  first_credit = terms.issued.find_where(cents => cents is not none) else 3
  first = min(first_credit, min(before.first_month, after.first_month))
  expect statement.months.size == 4 - first

  var rights = List<Right>(), balance = 0, check_lines = List<Text>()
  for index in first..4 {
    month = statement.months[index - first]
    (was, now) = (before.months[index], after.months[index])
    issued = terms.issued[index] else 0
    expect month.month == samples.month(index + 1)
    expect (seen_month(month.before), seen_month(month.after)) == (was, now)
    expect month.penalty_change_cents == max(now.due - now.credit, 0) - max(was.due - was.credit, 0)
    expect month.settlement.additional_cents == max(now.due - issued, 0)
    expect month.settlement.clawback_cents
      == if terms.allows_clawback { max(issued - now.due, 0) } else { 0 }
    if terms.allows_clawback or issued <= now.due { balance += now.due - issued }
    if issued > was.due and issued > now.due {
      check_lines.push(check_line(index, min(issued - was.due, issued - now.due)))
    }

    (was_met, is_met) = (conditions_met(before.months, index), conditions_met(after.months, index))
    for which, condition in conditions {
      status: termination.Status = match (was_met[which], is_met[which]) {
        (false, false) => continue
        (false, true) => :arisen
        (true, false) => :withdrawn
        (true, true) => :already_held
      }

      rights.push(Right { month: month.month, condition, status })
    }
  }

  expect statement.termination_rights == rights
  expect statement.balance_cents == balance

  printed = summarize(statement)
  expect printed.count("Check the case") == check_lines.size
  expect printed.lines()[4..4 + check_lines.size].join("\n") == check_lines.join("\n")
}

fn expect_changes(statement: Statement, before: ModelService, after: ModelService) {
  var named = List<Text>(), rows = List<Text>()
  for (label, own, other) in [("Was", before, after), ("Now", after, before)] {
    for incident in own.incidents {
      reads_alike = other.incidents.has(incident)
      runs_alike = incident.tickets.all(id => own.running.get(id) == other.running.get(id))
      if reads_alike and runs_alike { continue }
      for id in incident.tickets { named.push_unique(id) }

      var row = "{label} {incident.tickets.join(", ")}"
      if incident.added + incident.removed > 0 {
        row += " ({incident.added} min added, {incident.removed} removed)"
      }

      if reads_alike and label == "Now" { row += " (runs at other times)" }
      rows.push(row)
    }
  }

  expect statement.changed_tickets == named
  expect statement.months.all(month => month.before == month.after) or named.size > 0
  expect row_ends(statement) == rows
}

fn compare(drafts: [Draft], earlier: [Revision], revisions: [Revision], terms: [Terms; 2]) {
  var listed = List.filled_by(drafts.size, slot => model_ticket(drafts[slot], slot))
  var case = Case {
    as_of: moment(review_hour),
    contracts: [],
    tickets: listed.map(real_ticket),
    issued_credits: [],
    findings: [],
  }

  for index, party in Party.all { add_party(edit case, party, terms[index]) }
  for revision in earlier { case.earlier_findings += revise(edit listed, revision) }
  unreviewed = copy listed
  for revision in revisions { case.findings += revise(edit listed, revision) }

  statements = recalculate(case)
  for index, party in Party.all {
    before = model_service(unreviewed, party, terms[index].place)
    after = model_service(listed, party, terms[index].place)
    expect_agreement(statements[index], terms[index], before, after)
    expect_changes(statements[index], before, after)
  }
}

// With all the tickets under one contract, more of them overlap, and runs of bad months are longer.
test "the library agrees with the model on a first review of one contract's tickets" (
  drafts: [Draft; 5],
  revisions: List<Revision>,
  terms: [Terms; 2],
) {
  compare(drafts.map(draft => Draft { ..draft, party: :acme }), [], revisions, terms)
}

test "the library agrees with the model on a later review of two contracts' tickets" (
  drafts: [Draft; 5],
  earlier: List<Revision>,
  revisions: List<Revision>,
  terms: [Terms; 2],
) {
  compare(drafts, earlier, revisions, terms)
}

// Drawn revisions hardly ever undo each other, so they seldom leave an incident's figures the same.
test "the library agrees with the model on a review that swaps an earlier one's two periods" (
  drafts: [Draft; 5],
  earlier: List<Revision>,
  slot: Slot,
  leads: (Lead, Lead),
  gap: Gap,
  terms: [Terms; 2],
) {
  reviews = [leads, (leads.1, leads.0)].map(((running, waiting)) => [
    Revision.correct(slot, :period(:customer, waiting, gap)),
    Revision.correct(slot, :period(:vendor, running, gap)),
  ])
  compare(drafts, earlier + reviews[0], reviews[1], terms)
}
