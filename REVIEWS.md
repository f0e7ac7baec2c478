# Reviews

## 2027-01-08, at 33ea55a
One small bug, in the summary. No wrong amount, clock or right to leave was found.
"The example" is examples/database-outage.json.

### Bug: the summary leaves out an incident whose correction was moved
**Input.** The example, with these findings in place of its own. An earlier review put an hour of outage
in the wrong month, and this one moves it.

```json
"earlier_findings": [
  {"type": "vendor_time", "ticket": "T-100", "from": "2026-01-21T10:00:00Z", "until": "2026-01-21T11:00:00Z"}
],
"findings": [
  {"type": "customer_time", "ticket": "T-100", "from": "2026-01-21T10:00:00Z", "until": "2026-01-21T11:00:00Z"},
  {"type": "vendor_time", "ticket": "T-100", "from": "2026-02-21T10:00:00Z", "until": "2026-02-21T11:00:00Z"}
]
```

**The right answer** lists T-100. README.md says that "the summary lists the incidents that changed", and
this review changed when T-100 runs. That's the only cause of the new credit and the right to leave.

**The program** prints outages of `150 -> 90` and `0 -> 60`, an additional credit of 2,500.00 and a new
right to terminate, which are all right. But it prints no incident table, so it names no ticket. In the
JSON, `incidents_before` equals `incidents_after`. If the last period ends at 11:01, T-100 is listed.

### For the owner to decide
These follow the documents, so they aren't counted as bugs, but each could hurt someone. All were run,
and none gives a warning. A and B are severe tickets under the example's contract, unless it says
otherwise, and times without a date are UTC on 2026-02-10.

1. **A balance that's recorded as one credit is paid again.** Billing raises one credit note for the
   example's 4,000.00. Add it to `issued_credits` for 2026-04, when it was raised, and the next run says
   "credit the customer 4,000.00" again, and shows the first as kept. It has to be split over the months
   that it was for. Should the summary's top lines say when money is kept?
2. **A mistake in the case goes straight into the balance.** With clawback and no findings, listing the
   example's credits twice gives "invoice the customer 1,050.00". With clawback and its merge, giving only
   the three merged tickets turns 4,000.00 into 1,700.00, and loses the right to leave.
3. **A ticket that's closed without a word can still hide a late response.** A is reported at 15:00 and
   resolved at 15:01. B is reported at 15:02, responded to at 18:02 and resolved at 18:30. Merging them
   turns a response of 180 minutes into 1. With clawback and 1,250.00 issued, the customer is invoiced
   250.00. One ticket that's resolved and reopened at 15:01, and responded to at 18:00, misses no target
   either. The reviewer has to notice, and give a `vendor_time`.
4. **A duplicate that nobody closed becomes weeks of outage.** A is reported at 15:00, responded to at
   15:10 and resolved at 15:20. Minor ticket B is reported at 15:05, and has no events. Merged as severe,
   they earn 7,500.00 and a right to leave.
5. **A ticket that's ignored for months makes one bad month, or none.** A minor ticket that's untouched
   from 2026-01-05 until 2026-04-06 earns 100.00, and February to April are good. A severe one that's
   marked as waiting on arrival, and resolved a week later, earns nothing.
6. **Without clawback, one missed target can be paid twice.** If a merge moves a late response from
   February into January, the customer keeps February's 250.00 and gets another for January.
7. **Dropping seconds can miss a target that was met.** A is reported at 15:00:55, waits from 15:15:05 to
   15:20:55, and is responded to at 15:36:05. That's 29 min 20 s, which counts as 31, and the month is bad.
8. **NOTES.md's question is still open.** A kept credit is left out of the balance, though TICKET.md says
   "due less issued". I agree with the program, since SPEC.md forbids taking that credit back.

### What was tried
- 10,000 random cases against a separate minute-by-minute model, comparing every field of the JSON. They
  had all six findings, earlier reviews, two contracts, ties, night shifts and holidays, around month ends
  and clock changes, with time zones drawn from about 600. All agreed. In each, the Balance line matched,
  recording the settlements gave a balance of 0, and reversing the events gave the same answer or a refusal.
- About 100 odd inputs: repeated and misspelled fields, nulls, extreme numbers and dates, leap seconds,
  other encodings, control characters and summary lines in ids, the case twice, and the program's own
  output. Also files cut short, links, pipes and a full disk. None panicked or was misread.
- 120,000 tickets in several shapes, including all left open on business hours for up to ten years, 5,000
  contracts, and a correction on each. Also 240,000 events on one ticket, and an `as_of` in 9998. The worst
  took 3.2 s, and the largest 452 MB.
- The library from another project: README.md's sample, the earliest and latest times, and writing a case
  and its statements as JSON and reading them back.
