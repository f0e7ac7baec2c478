# Reclassified support tickets

A library that recalculates service credits after support tickets are regraded, merged or
reattributed, and `recredit`, a command that drives it. Give it ticket timelines, contracts, the
credits already issued and a review's findings. For each contract it returns the additional credits,
the changes to penalties for consecutive bad months, and any right to terminate.

NOTES.md says how the brief in SPEC.md was read. Check those choices against your contracts.

## The command

    stet build
    tmp/main examples/database-outage.json
    tmp/main --json < examples/database-outage.json

In that example, three minor tickets in February were really one severe outage:

```text
Contract acme
Additional credit: 4,000.00
Taken back: 0.00
New right to terminate: 3 bad months in a row, as of 2026-03

Month    Outage min  Bad run           Penalty       Due    Issued       Add  Take back  Kept
2026-01          90        1              0.00  1,000.00  1,000.00      0.00       0.00  0.00
2026-02    0 -> 510   0 -> 2    0.00 -> 250.00  3,000.00      0.00  3,000.00       0.00  0.00  capped
2026-03           0   1 -> 3  0.00 -> 1,000.00  1,050.00     50.00  1,000.00       0.00  0.00
2026-04           0        0              0.00      0.00      0.00      0.00       0.00  0.00

     Start (UTC)       Severity  Cause   Response min      Repair min          Tickets
Was  2026-02-13 21:00  minor     vendor  50 of 240         60 of 1440          T-201
Was  2026-02-13 23:00  minor     vendor  0 of 240          0 of 1440           T-202
Was  2026-02-14 03:30  minor     vendor  0 of 240          0 of 1440           T-203
Now  2026-02-13 21:00  severe    vendor  50 of 30, missed  510 of 240, missed  T-201, T-202, T-203
```

"Due" includes the penalty, and "Kept" is an overpayment that the contract doesn't let the vendor take
back. The summary lists the incidents that changed. The JSON has all of them, and amounts in cents.

It exits with 1 for a mistake in the case, 2 for a wrong option or an unreadable file, and 3 if output
was lost. It writes no files.

## The library
`review.recalculate` takes a `Case` and returns a `Statement` for each contract. It uses no files and
no clock. It fails with a `TicketError`, a `FindingError` or a `ContractError`, each of which prints
as a message. From a module in src/:

```stet
import json
import ./review { Case, recalculate }

pub fn cents_owed(case_json: Str) -> Int {
  recalculate(json.decode_strict<Case>(case_json)).sum(statement => statement.additional_cents)
}
```

## A case
**Give all the tickets and credits from the first month that matters until `as_of`,** and not only the
revised ones. A month with no tickets is a good month that's due nothing, so leaving them out can break
a run of bad months, or make a credit look like an overpayment.

Times are RFC 3339, and money is in whole cents. A field marked ? may be left out, and an unknown one
is refused.

| Field | Meaning |
|-|-|
| `as_of` | The time of the review. Open tickets run until then. |
| `contracts` | See below. |
| `tickets` | Each has `id`, `contract`, `severity`, `cause`?, `reported_at` and `events`?, as first recorded. |
| `issued_credits` | Each has `contract`, the `month` that it was for, and `cents`. Include penalties, and subtract what was since taken back. |
| `earlier_findings`? | What previous reviews found. This review is compared with their result. |
| `findings` | What this review found. |

A cause is `vendor` (the default), `customer` or `third_party`. An event has `at`, and a `type` that's
`responded`, `waiting_on_customer`, `resumed`, `resolved` or `reopened`.

Findings apply in order, and one that names a merged ticket applies to its whole incident.

| Finding's `type` | Fields |
|-|-|
| `regrade` | `ticket`, `severity` |
| `merge` | `tickets`, `severity`, and `cause` if the tickets disagree on it |
| `reattribute` | `ticket`, and a new `cause`, a new `contract` or both |

| Contract's field | Meaning |
|-|-|
| `id` | What tickets and credits call it. |
| `time_zone`? | An IANA name, for months and business hours. The default is UTC. |
| `business_hours`? | `days` (`mon` to `sun`), `opens`, `closes` and `holidays`?. |
| `severities` | By name: `clock`? (`around_the_clock`, the default, or `business_hours`), `response`? and `repair`? (each with `minutes` and `credit_cents`), and `is_outage`? (false by default). |
| `excused_causes`? | Causes for which an incident earns nothing. The default is `["customer"]`. |
| `availability`? | Tiers, each with `below_percent` and `credit_cents`. |
| `misses_for_bad_month`? | A month is bad if it's below an availability tier, or misses this many targets. The default is 1, and with null only availability counts. |
| `repeat_penalties`? | Tiers, each with `bad_months_in_a_row` and `penalty_cents`. |
| `monthly_cap_cents` | The most that a month can be due, with its penalty. |
| `allows_clawback`? | Whether an overpayment is taken back. The default is false. |
| `termination`? | Conditions, each with a `type`: `bad_months_in_a_row` (`count`), `bad_months_within` (`count`, `months`) or `monthly_outage` (`over_minutes`). |

## What's proved, and what's tested
These are proved of each month in every statement that `recalculate` returns:
- The customer ends up with no more than the cap, unless more was already issued and can't be taken
  back. Then nothing is added.
- Nothing is taken back unless the contract allows it.
- The month is due its service credit and penalty, up to the cap. The additional credit is just the
  shortfall between that and all that the case says was issued for the month.

These are proved of single steps. That each step is given the right data is only tested.
- An incident starts at its earliest report, and each ticket is in exactly one incident.
- A ticket is with the vendor for every minute from its report to the review, except while it's
  waiting on the customer or resolved.
- A clock counts only minutes in which one of its incident's tickets is with the vendor, and each once.
- A month's outage counts each minute once, however many tickets cover it.
- A month's penalty is the largest tier that its run of bad months reaches.
- A right to leave is reported as arisen or already held in just the months that meet a condition.

Only tested: which tickets a finding changes, when a response clock stops, time zones and business
hours, which months a statement covers, whether a target or an availability tier is missed, whether a
month is bad or meets a termination condition, the size of a change in penalty, which cases are
refused, and reading and printing. One test compares generated cases with a separate hour-by-hour
model, and a script runs 120,000 tickets, which takes about half a second and 200 MB.

Indexes and arithmetic that the compiler doesn't prove safe are checked at run time.
