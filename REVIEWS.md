# Reviews
The owner has settled both of these reviews. The bug is fixed, the summary points out the overpayments in
questions 1, 2 and 10, and question 9's `EST` is refused. For the rest, the program's answers stand.

## 2027-01-08, at 33ea55a
One small bug, in the summary. No wrong amount, clock or right to leave was found.
"The example" is examples/database-outage.json.

### Bug: the summary leaves out an incident whose correction was moved
**Input.** The example, with these findings in place of its own. An earlier review put an hour of outage
in the wrong month, and this one moves it.

```json
"earlier_findings": [
  {"type": "vendor_time", "ticket": "T-100", "from": "2026-01-21T10:00:00Z", "until": "2026-01-21T11:00:00Z"}
],
"findings": [
  {"type": "customer_time", "ticket": "T-100", "from": "2026-01-21T10:00:00Z", "until": "2026-01-21T11:00:00Z"},
  {"type": "vendor_time", "ticket": "T-100", "from": "2026-02-21T10:00:00Z", "until": "2026-02-21T11:00:00Z"}
]
```

**The right answer** lists T-100. README.md says that "the summary lists the incidents that changed", and
this review changed when T-100 runs. That's the only cause of the new credit and the right to leave.

**The program** prints outages of `150 -> 90` and `0 -> 60`, an additional credit of 2,500.00 and a new
right to terminate, which are all right. But it prints no incident table, so it names no ticket. In the
JSON, `incidents_before` equals `incidents_after`. If the last period ends at 11:01, T-100 is listed.

### For the owner to decide
These follow the documents, so they aren't counted as bugs, but each could hurt someone. All were run,
and none gives a warning. A and B are severe tickets under the example's contract, unless it says
otherwise, and times without a date are UTC on 2026-02-10.

1. **A balance that's recorded as one credit is paid again.** Billing raises one credit note for the
   example's 4,000.00. Add it to `issued_credits` for 2026-04, when it was raised, and the next run says
   "credit the customer 4,000.00" again, and shows the first as kept. It has to be split over the months
   that it was for. Should the summary's top lines say when money is kept?
2. **A mistake in the case goes straight into the balance.** With clawback and no findings, listing the
   example's credits twice gives "invoice the customer 1,050.00". With clawback and its merge, giving only
   the three merged tickets turns 4,000.00 into 1,700.00, and loses the right to leave.
3. **A ticket that's closed without a word can still hide a late response.** A is reported at 15:00 and
   resolved at 15:01. B is reported at 15:02, responded to at 18:02 and resolved at 18:30. Merging them
   turns a response of 180 minutes into 1. With clawback and 1,250.00 issued, the customer is invoiced
   250.00. One ticket that's resolved and reopened at 15:01, and responded to at 18:00, misses no target
   either. The reviewer has to notice, and give a `vendor_time`.
4. **A duplicate that nobody closed becomes weeks of outage.** A is reported at 15:00, responded to at
   15:10 and resolved at 15:20. Minor ticket B is reported at 15:05, and has no events. Merged as severe,
   they earn 7,500.00 and a right to leave.
5. **A ticket that's ignored for months makes one bad month, or none.** A minor ticket that's untouched
   from 2026-01-05 until 2026-04-06 earns 100.00, and February to April are good. A severe one that's
   marked as waiting on arrival, and resolved a week later, earns nothing.
6. **Without clawback, one missed target can be paid twice.** If a merge moves a late response from
   February into January, the customer keeps February's 250.00 and gets another for January.
7. **Dropping seconds can miss a target that was met.** A is reported at 15:00:55, waits from 15:15:05 to
   15:20:55, and is responded to at 15:36:05. That's 29 min 20 s, which counts as 31, and the month is bad.
8. **NOTES.md's question is still open.** A kept credit is left out of the balance, though TICKET.md says
   "due less issued". I agree with the program, since SPEC.md forbids taking that credit back.

### What was tried
- 10,000 random cases against a separate minute-by-minute model, comparing every field of the JSON. They
  had all six findings, earlier reviews, two contracts, ties, night shifts and holidays, around month ends
  and clock changes, with time zones drawn from about 600. All agreed. In each, the Balance line matched,
  recording the settlements gave a balance of 0, and reversing the events gave the same answer or a refusal.
- About 100 odd inputs: repeated and misspelled fields, nulls, extreme numbers and dates, leap seconds,
  other encodings, control characters and summary lines in ids, the case twice, and the program's own
  output. Also files cut short, links, pipes and a full disk. None panicked or was misread.
- 120,000 tickets in several shapes, including all left open on business hours for up to ten years, 5,000
  contracts, and a correction on each. Also 240,000 events on one ticket, and an `as_of` in 9998. The worst
  took 3.2 s, and the largest 452 MB.
- The library from another project: README.md's sample, the earliest and latest times, and writing a case
  and its statements as JSON and reading them back.

## 2027-01-08, a second review, at 7230019
No new bug was found. The code hasn't changed since the review above, so its bug and its questions stand.

### For the owner to decide
These too follow the documents, and could hurt someone. All were run. Only the last is refused.
Each starts from the example, which credits 4,000.00 and gives a right to leave. "Settled" means that its
contract allows clawback, and that each month's credit from that review has been recorded.

9. **A time zone of `EST` has no summer time.** With it in place of `America/New_York`, business hours
   open an hour late from 8 March. T-300's late response is then on time, the credit is 3,000.00, and
   there's no right to leave. Leaving `time_zone` out gives those totals too. Should either be refused?
10. **Leaving out `earlier_findings` undoes the last review.** Run the settled example with `findings`
    empty and no `earlier_findings`. It says "invoice the customer 4,000.00" and "No right to terminate",
    and names no ticket. Should that field be required, as `issued_credits` is?
11. **Worse service can remove the right to leave.** Report T-300 at 16:00 on Friday 27 February, New
    York time, so that it's ignored for 11 days more. Its target runs out on 2 March, but the miss counts
    in February, which is already bad. March becomes good, the credit is 3,000.00, and there's no right.
12. **No finding takes a ticket out of a merge.** In the settled example, with the merge as an earlier
    finding, reattribute just T-203 to the customer. All three tickets are excused, the customer is
    invoiced 4,000.00, and the right is withdrawn. The summary does list all three. The only way round is
    to edit the earlier merge, which also changes the "before".
13. **A renewal on new terms ends a run of bad months.** A contract has no dates, so new terms need a
    second contract. Put T-300 and March's credit under one, and the 1,000.00 penalty and the right are gone.
14. **A ticket that was filed under no real severity or contract can't be put right in `findings`.** Record
    T-201 as `untriaged`, and the case is refused, though the merge makes it severe. So is T-100 under the
    contract `unassigned`, reattributed to acme. The same fixes are accepted in `earlier_findings`.

### What was tried
- Each clock change from 2005 to 2027, and in 2040, under 598 zone names: 11,117 changes, each with 36
  shifts, most of which open or close within an hour of it. Business minutes and monthly outages were
  compared with a separate model. They differed only where its time zone data (2025b) differs from the
  program's newer copy (2026f): Moldova from 2022, and Morocco, Cuba and parts of Canada from late 2026.
- The rules that README.md says are only tested, on 3,000 random cases with many ties. One more correction
  moved what's due only its own way, and reversed events gave the same answer or a refusal. Issued credits
  and moving findings into an earlier review never changed what's due, and nor did reordering tickets,
  contracts, a merge's ids or the JSON's fields.
- About 2,100 variations of one case, field by field: missing, repeated, of the wrong type, too precise or
  in another format. None panicked or was misread. Also wrong options, closed input and output, and
  backslashes and Unicode line breaks in a contract's id.
- Large cases of new shapes: a chain of 120,000 merges with a correction between each, long and non-ASCII
  ids, 500,000 credits, 20,000 contracts, 120,000 disregarded responses on one ticket, and a million
  tickets. The slowest took 5.9 s, and the million took 2.8 GB.
- A case built in Stet from another project, across the start of 1970, with `misses_for_bad_month` as none.
  It gave the right answer, and came back from JSON unchanged.
