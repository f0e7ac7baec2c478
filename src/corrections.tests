// Adds one correction anywhere among a case's findings, and compares the two statements.
import ./review { Case, Statement, recalculate }
import ./samples { acme, at, blame, customer_time, disregard, merge, regrade, vendor_time }
import ./tickets { Cause, Event, EventType, Ticket }

type Slot = Int where 0 <= it <= 3
type Severity = minor | severe

// Delays are squared, so that they fall on both sides of short targets and of long ones.
type Delay = Int where 0 <= it <= 150

fn duration(delay: Delay) -> Duration { 1s * (delay * delay) }

const lifecycle: List<EventType> = [
  :responded,
  :waiting_on_customer,
  :resumed,
  :resolved,
  :reopened,
  :resolved,
]

data Draft { severity: Severity, reported: Delay, is_answered: Bool, gaps: [Delay; 6] }

type Kind = vendor_time | customer_time | disregard_response
data Correction { kind: Kind, slot: Slot, lead: Delay, length: Delay }

type Step = merge(Slot, Slot, Severity) | blame(Slot, Cause) | correct(Correction)

// Tickets are reported on February's last evening, so that they overlap and cross into March.
fn drafted(draft: Draft, slot: Int) -> Ticket {
  reported_at = at("02-28 19:00") + duration(draft.reported)
  var when = reported_at, events = List<Event>()
  for index, type in lifecycle {
    when += duration(draft.gaps[index]) / 10
    if draft.is_answered or type is not :responded { events.push(Event { at: when, type }) }
  }

  Ticket { id: "{slot}", contract: "acme", severity: draft.severity.name, reported_at, events }
}

fn findings_for(step: Step, listed: [Ticket]) -> List<Finding> {
  match step {
    :merge(a, b, severity) if a == b => [regrade("{a}", severity.name)]
    :merge(a, b, severity) => [merge(["{a}", "{b}"], severity.name, :vendor)]
    :blame(slot, cause) => [blame("{slot}", cause)]
    :correct(correction) => {
      ticket = listed[correction.slot]
      from = ticket.reported_at + duration(correction.lead)
      until = from + 1m + duration(correction.length)
      match correction.kind {
        :vendor_time => [vendor_time(ticket.id, from, until)]
        :customer_time => [customer_time(ticket.id, from, until)]
        :disregard_response => ticket.events
          .filter(event => event.type is :responded)
          .map(event => disregard(ticket.id, event.at))
      }
    }
  }
}

fn statement_after(steps: [Step], drafts: [Draft]) -> Statement {
  listed = List.filled_by(drafts.size, slot => drafted(drafts[slot], slot))
  recalculate(Case {
    as_of: at("04-01 00:00"),
    contracts: [acme()],
    tickets: listed,
    issued_credits: [],
    findings: steps.flat_map(step => findings_for(step, listed)),
  })[0]
}

test "customer time never raises what a month is due, and the other corrections never lower it" (
  drafts: [Draft; 4],
  earlier: List<Step>,
  added: Correction,
  later: List<Step>,
) {
  plain = statement_after(earlier + later, drafts)
  corrected = statement_after(earlier + [Step.correct(added)] + later, drafts)
  expect corrected.months.size == plain.months.size
  for index, change in corrected.months {
    rise = change.after.due_cents - plain.months[index].after.due_cents
    expect if added.kind is :customer_time { rise <= 0 } else { rise >= 0 }
  }
}

test "a correction never changes another incident" (
  drafts: [Draft; 4],
  earlier: List<Step>,
  added: Correction,
  later: List<Step>,
) {
  others = [earlier + later, earlier + [Step.correct(added)] + later].map(
    steps => statement_after(steps, drafts).incidents_after
      .filter(incident => not incident.tickets.has("{added.slot}"))
  )
  expect others[0] == others[1]
}
