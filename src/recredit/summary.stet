// Writes statements for a person to read.
import printf { replace_control_chars }
import recredit { Condition, MonthlyChange, Reading, Right, Statement, TimedIncident }
import unicode
import zone

type Money = Decimal(2)

pub fn summarize(statement: Statement) -> Text {
  var text = "Contract {replace_control_chars(statement.contract)}\n"
  text += "Additional credit: {money(statement.additional_cents)}\n"
  text += "Taken back: {money(statement.clawback_cents)}\n"
  text += "Balance: {describe_balance(statement.balance_cents)}\n"
  for row in statement.months {
    if row.unexplained_cents() > 0 { text += "Check the case: {describe_overpayment(row)}\n" }
  }

  if statement.termination_rights.is_empty() { text += "No right to terminate\n" }
  for right in statement.termination_rights { text += "{describe_right(right)}\n" }

  text += "\n{month_table(statement.months)}"
  changed = Set.of(statement.changed_tickets)
  was = statement.incidents_before.filter(incident => is_among(incident, changed))
  now = statement.incidents_after.filter(incident => is_among(incident, changed))
  if was.size + now.size > 0 { text += "\n{incident_table(was, now)}" }
  text
}

// Whether the incident's tickets are among the changed ones. They all are or none is, so the first
// is enough: a changed incident has all its tickets named, and an unchanged one is the only
// incident that has its tickets, on either side of the review.
fn is_among(incident: TimedIncident, changed_tickets: Set<Text>) -> Bool {
  changed_tickets.has(incident.tickets[0])
}

fn money(cents: Int) -> Text { Money.units(cents).text().with_commas() }

fn describe_balance(cents: Int) -> Text {
  if cents > 0 {
    "credit the customer {money(cents)}"
  } else if cents < 0 {
    "invoice the customer {money(-cents)}"
  } else {
    "nothing to settle"
  }
}

fn describe_overpayment(row: MonthlyChange) -> Text {
  "{row.month} is overpaid by {money(row.unexplained_cents())} with or without this review"
}

fn describe_right(right: Right) -> Text {
  heading = match right.status {
    :arisen => "New right to terminate"
    :already_held => "Right to terminate already held"
    :withdrawn => "Right to terminate withdrawn"
  }

  "{heading}: {describe_condition(right.condition)}, as of {right.month}"
}

fn describe_condition(condition: Condition) -> Text {
  match condition {
    :bad_months_in_a_row(run) => "{run.count.with_noun("bad month")} in a row"
    :bad_months_within(window) => "{window.count.with_noun("bad month")} in {window.months}"
    :monthly_outage(limit) => "over {limit.over_minutes.with_noun("minute")} of outage in a month"
  }
}

fn change(before: Str, after: Str) -> Text {
  if before == after { after } else { "{before} -> {after}" }
}

fn month_table(months: [MonthlyChange]) -> Text {
  var rows: List<List<Text>> = [
    ["Month", "Outage min", "Bad run", "Penalty", "Due", "Issued", "Add", "Take back", "Kept"],
  ]
  for row in months {
    MonthlyChange { month, before, after, settlement, .. } = row
    rows.push([
      "{month}",
      change("{before.outage_minutes}", "{after.outage_minutes}"),
      change("{before.bad_months_in_a_row}", "{after.bad_months_in_a_row}"),
      change(money(before.payable_penalty_cents()), money(after.payable_penalty_cents())),
      money(after.due_cents),
      money(settlement.issued_cents),
      money(settlement.additional_cents),
      money(settlement.clawback_cents),
      money(settlement.kept_cents),
      if after.is_cut_by_cap() { "capped" } else { "" },
    ])
  }

  unicode.format_table(rows, [
    :left,
    :right,
    :right,
    :right,
    :right,
    :right,
    :right,
    :right,
    :right,
  ])
}

fn incident_table(was: [TimedIncident], now: [TimedIncident]) -> Text {
  var rows: List<List<Text>> = [
    ["", "Start (UTC)", "Severity", "Cause", "Response min", "Repair min", "Tickets"],
  ]
  for incident in was { rows.push(incident_row("Was", incident)) }

  // If a changed incident has all its old figures, then what changed is when it runs.
  old_figures = Set.of(was)
  for incident in now {
    note = if old_figures.has(incident) { " (runs at other times)" } else { "" }
    rows.push(incident_row("Now", incident, note))
  }

  unicode.format_table(rows, [])
}

fn incident_row(label: Str, incident: TimedIncident, note: Str = "") -> List<Text> {
  [
    label,
    zone.format("%F %H:%M", incident.started_at),
    incident.severity,
    incident.cause.name + if incident.is_excused { ", excused" } else { "" },
    describe_reading(incident.response),
    describe_reading(incident.repair) + if incident.is_open { ", open" } else { "" },
    incident.tickets.join(", ") + describe_corrections(incident) + note,
  ]
}

fn describe_reading(reading: Reading) -> Text {
  target = reading.target_minutes else return "{reading.minutes}"
  "{reading.minutes} of {target}" + if reading.is_missed { ", missed" } else { "" }
}

fn describe_corrections(incident: TimedIncident) -> Text {
  if incident.added_minutes == 0 and incident.removed_minutes == 0 { return "" }
  " ({incident.added_minutes} min added, {incident.removed_minutes} removed)"
}
