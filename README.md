# Reclassified support tickets

A library that recalculates service credits after support tickets are regraded, merged or
reattributed, or their timelines are corrected, and `recredit`, a command that drives it. Give it ticket
timelines, contracts, the credits already issued and a review's findings. For each contract it returns
the additional credits, one balance for billing, the changes to penalties for consecutive bad months, and
any right to terminate.

NOTES.md says how the brief in SPEC.md was read. Check those choices against your contracts.

## The command

    stet build src/recredit/main.stet -o tmp/recredit
    tmp/recredit examples/database-outage.json
    tmp/recredit --json < examples/database-outage.json

In that example, three minor tickets in February were really one severe outage:

```text
Contract acme
Additional credit: 4,000.00
Taken back: 0.00
Balance: credit the customer 4,000.00
New right to terminate: 3 bad months in a row, as of 2026-03

Month    Outage min  Bad run           Penalty       Due    Issued       Add  Take back  Kept
2026-01          90        1              0.00  1,000.00  1,000.00      0.00       0.00  0.00
2026-02    0 -> 510   0 -> 2    0.00 -> 250.00  3,000.00      0.00  3,000.00       0.00  0.00  capped
2026-03           0   1 -> 3  0.00 -> 1,000.00  1,050.00     50.00  1,000.00       0.00  0.00
2026-04           0        0              0.00      0.00      0.00      0.00       0.00  0.00

     Start (UTC)       Severity  Cause   Response min      Repair min          Tickets
Was  2026-02-13 21:00  minor     vendor  50 of 240         60 of 1440          T-201
Was  2026-02-13 23:00  minor     vendor  0 of 240          0 of 1440           T-202
Was  2026-02-14 03:30  minor     vendor  0 of 240          0 of 1440           T-203
Now  2026-02-13 21:00  severe    vendor  50 of 30, missed  510 of 240, missed  T-201, T-202, T-203
```

"Due" includes the penalty, and "Kept" is an overpayment that the contract doesn't let the vendor take
back. The summary lists the incidents that changed. The JSON has all of them, and amounts in cents.
If corrections changed when an incident runs, its row ends like `A, B, C (580 min added, 0 removed)`.

An incident has changed if its tickets, its contract or any of its figures have, or if it runs in different
minutes, counted around the clock. Where only those minutes differ, its Now row ends with
`(runs at other times)`. In the JSON and the library, a statement's last field, `changed_tickets`, has the
ids in its Was and Now rows, each once, in the order in which they first appear.

It exits with 1 for a mistake in the case, 2 for a wrong option or an unreadable file, and 3 if output
was lost. It writes no files.

## The balance
Each statement has one amount for billing, `balance_cents`. It takes in all the statement's months,
whether or not a finding touched them, and always equals the additional credit less the amount taken back.

| `balance_cents` | The summary's line |
|-|-|
| 400000 | `Balance: credit the customer 4,000.00` |
| -100000 | `Balance: invoice the customer 1,000.00` |
| 0 | `Balance: nothing to settle` |

If the contract allows clawback, that's what its months are due, less what was issued for them. **If it
doesn't, an overpayment is kept, and left out of the balance.** It's neither invoiced nor set against
another month's shortfall, since either would take it back.

## Overpayments that the review doesn't explain
A slip in the case, such as a credit that's recorded for the wrong month or an earlier review that's left
out, goes straight into the balance. So if a month was issued more than the larger of what it's due before
and after the review, the summary gives the excess:

```text
Balance: credit the customer 4,000.00
Check the case: 2026-04 is overpaid by 4,000.00 with or without this review
```

There's one line for each such month, oldest first, with or without clawback. It changes no amount and no
exit code, so **look into it before you pass the balance to billing.** It has two limits:
- It also points out goodwill, and credits that were kept from an earlier review.
- It misses a slip that leaves no month overpaid, such as a credit that's left out.

To make the same check with the library, look for the months whose `unexplained_cents()` is above 0, as in
`statement.months.filter(month => month.unexplained_cents() > 0)`. In the JSON, the excess is a month's
`settlement.issued_cents`, less the larger of its `before.due_cents` and `after.due_cents`.

## The library
`recalculate` takes a `Case` and returns a `Statement` for each contract. It uses no files and no
clock. It fails with a `TicketError`, a `FindingError` or a `ContractError`, each of which prints as a
message. recredit.stet lists the types that you can use.

In your own Stet project, run `stet add DIR vendor/recredit`, where DIR is this folder. Then:

```stet
import json
import vendor/recredit { Case, recalculate }

pub fn cents_owed(case_json: Str) -> Int {
  recalculate(json.decode_strict<Case>(case_json)).sum(statement => statement.additional_cents)
}
```

## A case
**Give all the tickets and credits from the first month that matters until `as_of`,** and not only the
revised ones. A month with no tickets is a good month that's due nothing, so leaving them out can break
a run of bad months, or make a credit look like an overpayment.

Times are RFC 3339, and money is in whole cents. A field marked ? may be left out, and an unknown one
is refused.

| Field | Meaning |
|-|-|
| `as_of` | The time of the review. Open tickets run until then. |
| `contracts` | See below. |
| `tickets` | Each has `id`, `contract`, `severity`, `cause`?, `reported_at` and `events`?, as first recorded. |
| `issued_credits` | Each has `contract`, the `month` that it was for, and `cents`. Include penalties, and subtract what was since taken back. |
| `earlier_findings`? | What previous reviews found. This review is compared with their result. |
| `findings` | What this review found. |

A cause is `vendor` (the default), `customer` or `third_party`. An event has `at`, and a `type` that's
`responded`, `waiting_on_customer`, `resumed`, `resolved` or `reopened`. **List events that have the
same time oldest first.** An event is a repeat if it resolves a ticket that's already resolved, or starts
a wait on one that's already waiting. A case is refused if a repeat has exactly the same time, before
seconds are dropped, as a `reopened` or `resumed` event on that ticket. Other repeats are accepted.

Findings apply in order, and one that names a merged ticket applies to its whole incident, except for
`disregard_response`. A merge that lists the same id twice is refused, but it may name different tickets
that are already one incident.

Findings and contracts have these limits:
- **No finding takes a ticket out of a merge.** You have to edit the merge itself.
- **A run of bad months doesn't carry into another contract,** such as a renewal.
- **A placeholder that this review replaces has to be listed in the contracts.** It needs no targets, so
  for the severity `untriaged`, add `"untriaged": {}` to `severities`.

| Finding's `type` | Fields |
|-|-|
| `regrade` | `ticket`, `severity` |
| `merge` | `tickets`, `severity`, and `cause` if the tickets disagree on it |
| `reattribute` | `ticket`, and a new `cause`, a new `contract` or both |
| `vendor_time` | `ticket`, `from`, `until` |
| `customer_time` | `ticket`, `from`, `until` |
| `disregard_response` | `ticket`, `at` |

| Contract's field | Meaning |
|-|-|
| `id` | What tickets and credits call it. |
| `time_zone`? | For months and business hours. An IANA name with a `/` in it, such as `America/New_York`, or `UTC`, the default. |
| `business_hours`? | `days` (`mon` to `sun`), `opens`, `closes` and `holidays`?. To close at midnight, write `00:00`. |
| `severities` | By name: `clock`? (`around_the_clock`, the default, or `business_hours`), `response`? and `repair`? (each with `minutes` and `credit_cents`), and `is_outage`? (false by default). |
| `excused_causes`? | Causes for which an incident earns nothing. The default is `["customer"]`. |
| `availability`? | Tiers, each with `below_percent` and `credit_cents`. |
| `misses_for_bad_month`? | A month is bad if it's below an availability tier, or misses this many targets. The default is 1, and with null only availability counts. |
| `repeat_penalties`? | Tiers, each with `bad_months_in_a_row` and `penalty_cents`. |
| `monthly_cap_cents` | The most that a month can be due, with its penalty. |
| `allows_clawback`? | Whether an overpayment is taken back. The default is false. |
| `termination`? | Conditions, each with a `type`: `bad_months_in_a_row` (`count`), `bad_months_within` (`count`, `months`) or `monthly_outage` (`over_minutes`). |

**Give the customer's place as the time zone.** Any name with no `/` is refused, apart from `UTC`, since one
such as `EST` has no summer time. The `ContractError`'s problem is `unclear_time_zone`, or
`unknown_time_zone` for any name that isn't in the database. A fixed offset such as `Etc/GMT+5` is
accepted, though it has no summer time either.

## The clocks
An incident's response clock stops at the first `responded` event on any of its tickets, or at its first
resolution that counts, if that's earlier. A resolution counts only if none of the incident's other
tickets is open at the end of that minute, so closing a duplicate isn't a response while the main ticket
is open. A ticket is open from its report until it's resolved, even while it waits on the customer, and
again once it's reopened. A correction can stop a response or a resolution from counting.

These limits can surprise you:
- **A resolution can count as the response even if the ticket is at once reopened.**
- **A missed target counts only in the month in which its incident started,** however long it's ignored.
- **A wait stops the clocks even before any response.** A severe ticket that's marked as waiting on
  arrival, and resolved a week later, earns nothing. If the wait wasn't real, give a `vendor_time`.
- **A merged incident waits only while all its open tickets do,** so a duplicate that nobody updated
  keeps it running. That can turn the main ticket's wait into an outage. Give a `customer_time` for the
  wait, after the merge.
- **Dropping seconds can put each stretch between waits up to a minute off,** either way. They're
  dropped from each time, so 29 min 20 s in two stretches can miss a target of 30.

## Correcting a timeline
Leave the tickets as they were recorded, and give one of these findings:
- `vendor_time`: the incident ran against the vendor throughout, even where its tickets were resolved or
  waiting. Use it when a service stayed down between two tickets.
- `customer_time`: the incident was waiting on the customer throughout, whatever its tickets say.
- `disregard_response`: that one ticket's `responded` events in that minute don't count, as with an
  automatic reply.

Seconds are dropped first, and a period includes `from` and excludes `until`. **Order matters.** A period
corrects the whole incident as it stands at that point in the findings, and where periods overlap, the
later one wins. A later merge runs whenever any of its parts, as corrected, did. So a `customer_time`
never silences a ticket that's merged in afterward.

The corrected minutes drive both clocks and the outage. An incident's start, and whether it's open, still
come from its tickets. A resolution isn't a response if its minute is in any `vendor_time` of its
incident, even one that was found before a merge, or was overridden. Nor is the end of a period.

Every incident has `added_minutes`, in which it runs though its tickets as recorded don't, and
`removed_minutes`, in which they run though it doesn't. Both count around the clock, whatever the severity
or cause.

A correction is refused with one of these `FindingError`s, even if a later finding would override it:

| Error | Mistake |
|-|-|
| `unknown_ticket` | The ticket isn't listed. |
| `empty_period` | `until` isn't later than `from`. |
| `period_after_review` | `until` is later than `as_of`. |
| `period_before_report` | `from` is before the incident's earliest report, as it then stands. |
| `no_such_response` | The named ticket has no `responded` event on record in that minute. |

In Stet, the two periods hold a `CorrectedPeriod`, and the third finding a `DisregardResponse`.

## What's proved, and what's tested
These are proved of every statement that `recalculate` returns. The claims are in src/review.stet and
src/promises.stet. They count whole minutes, after seconds are dropped from each time. They take the case
as given, so they can't tell that a ticket was left out, or that a credit was listed twice.

Both before and after the review:
- Each ticket is in exactly one incident, on one statement. Tickets share an incident just when the
  findings merge them, and it has the contract, severity and cause that the findings leave it with.
  No merge lists the same id twice.
- An incident starts at its earliest report, and is open while any of its tickets is.
- It runs whenever one of its tickets does. A ticket runs while it's open and isn't waiting on the
  customer. A `vendor_time` or a `customer_time` overrides that for the tickets that are then in its
  incident, and where two overlap, the later finding wins.
- Its repair clock counts, once, each minute from its start to the review in which it runs. If its
  severity keeps business hours, it counts only those.
- Its response clock counts the same minutes, up to the first response or resolution that counts. A
  response counts unless it's disregarded. A resolution counts unless it's in one of the incident's
  `vendor_time` periods, or another of its tickets is open at the end of that minute.
- Its added and removed minutes are just those, from its start to the review, in which it differs from
  its tickets as recorded.
- Closing other tickets never stops the response clock while a ticket that the incident began with has
  yet to be resolved for the first time.
- A statement has every month from that of its earliest incident or credit through that of `as_of`, in
  its contract's time zone. No minute is in two months, or falls between them.
- A month's outage is the minutes in which an incident runs, if its severity has `is_outage` and it isn't
  excused. Each minute counts once, however many tickets cover it.
- A target is missed just when its clock is over the limit and its incident isn't excused. The miss
  counts in the month in which the incident started.
- Whether a month is bad, and its service credit, follow from those misses and minutes as the contract
  says. Its penalty is the largest tier that its run of bad months reaches. It's due that credit and
  penalty, up to the cap.

Of what the review changes:
- A right to leave is reported as arisen or already held in just the months that meet one of the
  contract's conditions, and as withdrawn in just those that no longer do. Each is listed once.
  Only a bad month can meet `bad_months_within`, however many bad months came just before it.
- `changed_tickets` has, once each, the tickets of just the incidents that are on only one side of the
  review, have different figures, or run in different minutes. If any of a month's figures differ before
  and after the review, it has at least one.
- A month's `unexplained_cents()` is above 0 just when it was issued more than it's due both before and
  after the review. It's all that's taken back or kept, beyond what the review took off the amount due.
- A month's additional credit is just the shortfall between what it's due and all that the case says
  was issued for it. Its change in penalty is the change in what the cap leaves of the penalty.
- The customer ends up with no more than the cap for a month, unless more was already issued and can't
  be taken back. Then nothing is added.
- Nothing is taken back unless the contract allows it.
- With clawback, the balance is what the statement's months are due, less what was issued for them under
  that contract. Without it, the balance is the sum of their shortfalls, and is never an invoice.
- Once each month's settlement is recorded under that month, the balance is 0, so long as each month is
  still due the same. **Don't record a balance that covers several months as one credit.** Without
  clawback, the other months would be paid again.

Of one more correction, wherever it goes among the findings:
- It changes whether an incident runs only within its own period, and only for the incident of the ticket
  that it names. A `vendor_time` only adds minutes, and a `customer_time` only removes them.
- It never makes the response clock stop at an earlier time. A `customer_time` doesn't change when that
  clock stops, though it can take minutes off it.
- An incident doesn't run in a `customer_time`, unless a later `vendor_time` covers the minute, or
  another ticket is merged in later.

The proofs stop at these, which are only tested:
- That adding a `customer_time` never raises what a month is due, that the other two corrections never
  lower it, and that none changes another incident's row. Drawn cases are run with one and without it.
- That a credit never changes another contract's balance, and that running a settled case again gives a
  balance of 0. The step that isn't proved is that issued credits don't change what a month is due.
- Which other cases are refused, including those whose events tie, whose corrections don't fit or whose
  time zone has no `/`, and that a valid one is answered. A test tries every name in the time zone
  database. Nothing is proved of a call that fails, panics or never ends.
- When a month begins in a given time zone, which minutes are business hours, putting a ticket's events
  in order, and dropping seconds. The claims use the program's own functions for these, and take the
  time zone database on trust.
- That reversing a ticket's events gives the same statements or a refusal. A test tries every history of
  up to five events, with every pattern of ties, and draws longer ones.
- That a statement starts no earlier than it has to, and lists its incidents, changed tickets and rights
  in order.
- Reading a case, with its defaults, and printing the statements. That includes the summary's check
  lines, its Was and Now rows, and which of those say that they run at other times.

Three tests compare generated cases, with two contracts and three time zones, with a separate
hour-by-hour model. Two scripts each run 120,000 tickets, which takes about half a second and 250 MB.
A third adds 10,000 corrections, and takes about a second and 300 MB.

Indexes and arithmetic that the compiler doesn't prove safe are checked at run time.
