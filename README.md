# Reclassified support tickets

This library recalculates service credits after a review finds that support tickets were misjudged, as when
three minor tickets were really one severe outage. A review can regrade, merge or reattribute tickets, or
correct their timelines. `recredit` is a small command that drives the library.

You give it a *case*, which has the contracts, the tickets as they were recorded, the credits already issued
and the review's findings. It groups the tickets into *incidents*, and times each one under its contract.
You get a *statement* for each contract, with the additional credits, the changes to penalties for
consecutive bad months, any right to terminate, and one balance for billing.

## Running the command
examples/database-outage.json is a case in which three minor tickets in February were one severe outage.
From this folder, build the command and run it on that case:

```sh
stet build src/recredit/main.stet -o tmp/recredit
tmp/recredit examples/database-outage.json
```

```text
Contract acme
Additional credit: 4,000.00
Taken back: 0.00
Balance: credit the customer 4,000.00
New right to terminate: 3 bad months in a row, as of 2026-03

Month    Outage min  Bad run           Penalty       Due    Issued       Add  Take back  Kept
2026-01          90        1              0.00  1,000.00  1,000.00      0.00       0.00  0.00
2026-02    0 -> 510   0 -> 2    0.00 -> 250.00  3,000.00      0.00  3,000.00       0.00  0.00  capped
2026-03           0   1 -> 3  0.00 -> 1,000.00  1,050.00     50.00  1,000.00       0.00  0.00
2026-04           0        0              0.00      0.00      0.00      0.00       0.00  0.00

     Start (UTC)       Severity  Cause   Response min      Repair min          Tickets
Was  2026-02-13 21:00  minor     vendor  50 of 240         60 of 1440          T-201
Was  2026-02-13 23:00  minor     vendor  0 of 240          0 of 1440           T-202
Was  2026-02-14 03:30  minor     vendor  0 of 240          0 of 1440           T-203
Now  2026-02-13 21:00  severe    vendor  50 of 30, missed  510 of 240, missed  T-201, T-202, T-203
```

The balance is the amount to give billing. The first table shows each month, with an arrow where the review
changed its outage, its run of bad months or its penalty. The second shows the incidents that the review
changed, as they were and as they are now. Add `--json` to get the full statements, with amounts in cents.

## Calling the library
`recalculate` takes a `Case` and returns a `Statement` for each contract. To try it, start in this folder,
and make a project beside it:

```sh
library=$PWD
stet new ../billing tool empty
cd ../billing
stet add "$library" vendor/recredit
cp "$library/examples/database-outage.json" src/case.json
```

Put this in its src/main.stet, and `stet run` prints `acme: 400000 cents`.

```stet
import json
import vendor/recredit { Case, recalculate }

const case_json: [u8] = embed "case.json"

fn main() {
  for statement in recalculate(json.decode_strict<Case>(case_json)) {
    // Credit the customer if the balance is positive, and invoice them if it's negative.
    Console.print("{statement.contract}: {statement.balance_cents} cents")
  }
}
```

`recalculate` uses no files and no clock. It fails with a `TicketError`, a `FindingError` or a
`ContractError`, each of which prints as a message. recredit.stet lists the types that you can use.

Before you rely on a statement, read the [limits](#limits), and check the rules in the
[reference](#reference) and in NOTES.md against your contracts.

## What's proved, and what's only tested
These are proved of every statement that `recalculate` returns:
- **No ticket is lost or counted twice.** Before and after the review, each is in exactly one incident, on
  one statement. Tickets share an incident just when the findings merge them, and it has the contract,
  severity and cause that they give it. No merge lists the same id twice.
- **Each incident is timed as [The clocks](#the-clocks) says,** before and after the review. So its clocks
  stop whenever the findings leave it waiting on the customer. Closing other tickets never stops the response
  clock while a ticket that the incident began with has yet to be resolved for the first time.
- **Each month is judged as [The months](#the-months) says.** So a minute of outage counts once, and the
  customer is told of a right to leave just when a condition for it is met.
- **The customer gets what a month is due, once.** They end up with no more than the cap, unless more was
  already issued and can't be taken back, and then nothing is added. Nothing is taken back unless the
  contract allows it. The amounts are as [The balance](#the-balance) says.
- **Settling clears the balance.** Once each month's settlement is recorded under that month, the balance
  is 0, so long as each month is still due the same.
- **A statement names the tickets of just the incidents that changed,** once each. If any of a month's
  figures differ before and after the review, it names at least one.
- **A month's `unexplained_cents()` is above 0 just when it's overpaid both before and after the review.**
  It's all that's taken back or kept, beyond what the review took off the amount due.
- **One more [correction](#findings) changes only its own incident's running minutes, within its own
  period,** wherever it goes among the findings. A `vendor_time` only adds minutes, and a `customer_time`
  only removes them. The incident doesn't run in a `customer_time`, unless a later `vendor_time` covers the
  minute, or another ticket is merged in later.
- **No correction stops the response clock at an earlier time.** A `customer_time` doesn't change when that
  clock stops, though it can take minutes off it.

The proofs count whole minutes. They take the case as given, so they can't tell that a ticket was left out,
or that a credit was listed twice. They say nothing of a call that fails, panics or never ends. Indexes and
arithmetic that the compiler doesn't prove safe are checked at run time.

These are only tested:
- Adding a `customer_time` never raises what a month is due, the other two corrections never lower it, and
  none changes another incident's row.
- Issued credits don't change what a month is due. So a credit never changes another contract's balance,
  and running a settled case again gives a balance of 0.
- A valid case is answered, and one with a mistake is refused with the right message.
- The program finds when a month begins and which minutes are business hours, puts a ticket's events in
  order, and drops seconds. The proofs use its own functions for these, and trust the time zone database.
- Reversing a ticket's events gives the same statements or a refusal.
- A statement starts no earlier than it has to, and lists its incidents, changed tickets and rights in order.
- A case is read with its defaults, and statements are printed correctly. That includes the summary's check
  lines, its Was and Now rows, and which of those say that they run at other times.

## Reference

### A case
Times are RFC 3339, and money is in whole cents. A field marked ? may be left out, and an unknown one
is refused.

| Field | Meaning |
|-|-|
| `as_of` | The time of the review. Open tickets run until then. |
| `contracts` | See below. |
| `tickets` | Each has `id`, `contract`, `severity`, `cause`?, `reported_at` and `events`?, as first recorded. |
| `issued_credits` | Each has `contract`, the `month` that it was for, and `cents`. Include penalties, and subtract what was since taken back. |
| `earlier_findings`? | What previous reviews found. This review is compared with their result. |
| `findings` | What this review found. |

A cause is `vendor` (the default), `customer` or `third_party`. An event has `at`, and a `type` that's
`responded`, `waiting_on_customer`, `resumed`, `resolved` or `reopened`. **List events that have the
same time oldest first.** An event is a repeat if it resolves a ticket that's already resolved, or starts
a wait on one that's already waiting. A case is refused if a repeat has exactly the same time, before
seconds are dropped, as a `reopened` or `resumed` event on that ticket. Other repeats are accepted.

### Contracts
| Contract's field | Meaning |
|-|-|
| `id` | What tickets and credits call it. |
| `time_zone`? | For months and business hours. An IANA name with a `/` in it, such as `America/New_York`, or `UTC`, the default. |
| `business_hours`? | `days` (`mon` to `sun`), `opens`, `closes` and `holidays`?. To close at midnight, write `00:00`. |
| `severities` | By name: `clock`? (`around_the_clock`, the default, or `business_hours`), `response`? and `repair`? (each with `minutes` and `credit_cents`), and `is_outage`? (false by default). |
| `excused_causes`? | Causes for which an incident earns nothing. The default is `["customer"]`. |
| `availability`? | Tiers, each with `below_percent` and `credit_cents`. |
| `misses_for_bad_month`? | A month is bad if it's below an availability tier, or misses this many targets. The default is 1, and with null only availability counts. |
| `repeat_penalties`? | Tiers, each with `bad_months_in_a_row` and `penalty_cents`. |
| `monthly_cap_cents` | The most that a month can be due, with its penalty. |
| `allows_clawback`? | Whether an overpayment is taken back. The default is false. |
| `termination`? | Conditions, each with a `type`: `bad_months_in_a_row` (`count`), `bad_months_within` (`count`, `months`) or `monthly_outage` (`over_minutes`). |

Give the customer's place as the time zone. Any name with no `/` is refused, apart from `UTC`, since one
such as `EST` has no summer time. The `ContractError`'s problem is `unclear_time_zone`, or
`unknown_time_zone` for any name that isn't in the database.

### Findings
Findings apply in order, and one that names a merged ticket applies to its whole incident, except for
`disregard_response`. A merge that lists the same id twice is refused, but it may name different tickets
that are already one incident.

| Finding's `type` | Fields |
|-|-|
| `regrade` | `ticket`, `severity` |
| `merge` | `tickets`, `severity`, and `cause` if the tickets disagree on it |
| `reattribute` | `ticket`, and a new `cause`, a new `contract` or both |
| `vendor_time` | `ticket`, `from`, `until` |
| `customer_time` | `ticket`, `from`, `until` |
| `disregard_response` | `ticket`, `at` |

The last three are *corrections*. To correct a timeline, leave the tickets as they were recorded, and give
one of them:
- `vendor_time`: the incident ran against the vendor throughout, even where its tickets were resolved or
  waiting. Use it when a service stayed down between two tickets.
- `customer_time`: the incident was waiting on the customer throughout, whatever its tickets say.
- `disregard_response`: that one ticket's `responded` events in that minute don't count, as with an
  automatic reply.

Seconds are dropped first, and a period includes `from` and excludes `until`. **Order matters.** A period
corrects the whole incident as it stands at that point in the findings, and where periods overlap, the
later one wins. A later merge runs whenever any of its parts, as corrected, did. So a `customer_time`
never silences a ticket that's merged in afterward.

A correction is refused with one of these `FindingError`s, even if a later finding would override it:

| Error | Mistake |
|-|-|
| `unknown_ticket` | The ticket isn't listed. |
| `empty_period` | `until` isn't later than `from`. |
| `period_after_review` | `until` is later than `as_of`. |
| `period_before_report` | `from` is before the incident's earliest report, as it then stands. |
| `no_such_response` | The named ticket has no `responded` event on record in that minute. |

In Stet, the two periods hold a `CorrectedPeriod`, and the third finding a `DisregardResponse`.

### The clocks
Seconds are dropped from each time before minutes are counted. A ticket is open from its report until it's
resolved, even while it waits on the customer, and again once it's reopened. It *runs* while it's open and
isn't waiting.

An incident starts at its earliest report, and is open while any of its tickets is. No correction changes
either. It runs whenever one of its tickets does, unless a `vendor_time` or a `customer_time` overrides that.

The repair clock counts, once, each minute in which the incident runs, from its start to the review. If its
severity keeps business hours, it counts only those. The response clock counts the same minutes, up to the
first response or resolution that counts, on any of the incident's tickets:
- A `responded` event counts, even in a corrected period, unless it's disregarded.
- A resolution counts unless another of the incident's tickets is open at the end of that minute, or the
  minute is in any `vendor_time` of the incident, even one that was found before a merge, or was overridden.
  So closing a duplicate isn't a response while the main ticket is open.
- Nothing else counts, including the start of a wait and the end of a period.

A target is missed just when its clock is over the limit, and its incident isn't excused.

Every incident has `added_minutes`, in which it runs though its tickets as recorded don't, and
`removed_minutes`, in which they run though it doesn't. Both count around the clock, whatever the severity
or cause.

### The months
A statement has every month from that of its earliest incident or credit through that of `as_of`, in its
contract's time zone. No minute is in two months, or falls between them. Each month is judged twice, before
and after the review:
- Its outage is the minutes in which an incident runs, if its severity has `is_outage` and it isn't excused.
  Each minute counts once, however many tickets or incidents cover it.
- Its missed targets are those of the incidents that started in it.
- Whether it's bad, and its service credit, follow from those minutes and misses as the contract says,
  whatever was paid for it.
- Its penalty is the largest tier that its run of bad months reaches. It's due that credit and penalty, up
  to the cap. Its change in penalty is the change in what the cap leaves of the penalty.

A right to leave is reported as arisen or already held in just the months that meet one of the contract's
conditions, and as withdrawn in just those that no longer do. Each is listed once. Only a bad month can meet
`bad_months_within`, however many bad months came just before it.

### The balance
A month's additional credit is the shortfall between what it's due and all that the case says was issued for
it. A statement's `balance_cents` takes in all its months, whether or not a finding touched them, and always
equals the additional credit less the amount taken back.

If the contract allows clawback, that's what its months are due, less what was issued for them. If it
doesn't, the balance is the sum of their shortfalls, and is never an invoice. **An overpayment is then kept.**
It's neither invoiced nor set against another month's shortfall, since either would take it back.

### The command's output
The command reads the case from a file, or else from standard input, and writes no files. It exits with 1
for a mistake in the case, 2 for a wrong option or an unreadable file, and 3 if output was lost.

In the summary, "Due" includes the penalty, and "Kept" is an overpayment that the contract doesn't let the
vendor take back. The balance is put in words:

| `balance_cents` | The summary's line |
|-|-|
| 400000 | `Balance: credit the customer 4,000.00` |
| -100000 | `Balance: invoice the customer 1,000.00` |
| 0 | `Balance: nothing to settle` |

### Changed incidents
An incident has changed if its tickets, its contract or any of its figures have, or if it runs in different
minutes, counted around the clock. The summary lists just those incidents, and the JSON has all of them. In
the JSON and the library, a statement's last field, `changed_tickets`, has the ids in its Was and Now rows,
each once, in the order in which they first appear.

If corrections changed when an incident runs, its row ends like `A, B, C (580 min added, 0 removed)`. Where
only the minutes in which it runs differ from before, its Now row ends with `(runs at other times)`.

### Overpayments that the review doesn't explain
A slip in the case, such as a credit that's recorded for the wrong month or an earlier review that's left
out, goes straight into the balance. So if a month was issued more than the larger of what it's due before
and after the review, the summary gives the excess:

```text
Balance: credit the customer 4,000.00
Check the case: 2026-04 is overpaid by 4,000.00 with or without this review
```

There's one line for each such month, oldest first, with or without clawback. It changes no amount and no
exit code, so **look into it before you pass the balance to billing.**

To make the same check with the library, look for the months whose `unexplained_cents()` is above 0, as in
`statement.months.filter(month => month.unexplained_cents() > 0)`. In the JSON, the excess is a month's
`settlement.issued_cents`, less the larger of its `before.due_cents` and `after.due_cents`.

## Limits
When you put a case together:
- **Give all the tickets and credits from the first month that matters until `as_of`,** and not only the
  revised ones. A month with no tickets is a good month that's due nothing, so leaving them out can break a
  run of bad months, or make a credit look like an overpayment, which clawback takes back.
- **Don't record a balance that covers several months as one credit.** Without clawback, the other months
  would be paid again.
- **A check line isn't always a slip.** It also points out goodwill, and credits that were kept from an
  earlier review.
- **The check lines miss a slip that leaves no month overpaid,** such as a credit that's left out.
- **A fixed offset such as `Etc/GMT+5` is accepted as a time zone,** though it has no summer time.
- **No finding takes a ticket out of a merge.** You have to edit the merge itself.
- **A run of bad months doesn't carry into another contract,** such as a renewal.
- **A placeholder that this review replaces has to be listed in the contracts.** It needs no targets, so
  for the severity `untriaged`, add `"untriaged": {}` to `severities`.

When you read a statement:
- **A resolution can count as the response even if the ticket is at once reopened.**
- **A missed target counts only in the month in which its incident started,** however long it's ignored.
- **A wait stops the clocks even before any response.** A severe ticket that's marked as waiting on
  arrival, and resolved a week later, earns nothing. If the wait wasn't real, give a `vendor_time`.
- **A merged incident waits only while all its open tickets do,** so a duplicate that nobody updated
  keeps it running. That can turn the main ticket's wait into an outage. Give a `customer_time` for the
  wait, after the merge.
- **Dropping seconds can put each stretch between waits up to a minute off,** either way. They're
  dropped from each time, so 29 min 20 s in two stretches can miss a target of 30.
- **Without clawback, one missed target can be paid in two months.** If a merge moves its credit to an
  earlier month, the customer gets the new credit and keeps the old one.

## Working on the code
SPEC.md is the owner's brief. NOTES.md has the rules that must always hold, and those that aren't given here.
A change has to pass `stet prove --thorough`, and then `stet test --thorough --scripts`.

Start at `recalculate` in src/review.stet. It has grouping.stet apply the findings, service.stet time the
incidents and measure each month, and credits.stet work out what's due. Then changes.stet, termination.stet
and settlement.stet say what follows from the review. Its claims are spelled out in src/promises.stet, and
those on corrections are in src/correction_promises.stet. src/proofs/review.stet has a map of their lemmas.

src/model.tests compares generated cases, with two contracts and three time zones, with a separate
hour-by-hour model. Other tests try every name in the time zone database, drawn cases with and without a
correction, and every history of up to five events with every pattern of ties, as well as longer drawn ones.
The tests share the helpers in samples.tests, example_case.tests, outcomes.tests and recredit/rows.tests.

Two scripts in test/ each run 120,000 tickets, which takes about half a second and 250 MB. A third adds
10,000 corrections, and takes about a second and 300 MB.
