# Notes

## Open questions about the spec
Each has the answer that the program gives today.

1. **Does the monthly cap cover repeat-failure penalties?** Yes. The service credit is paid first,
   and the penalty gets the room that's left.
2. **What if more than the cap was already issued, and the contract allows no clawback?** The two
   rules collide. The customer keeps the money, nothing is added, and the excess is reported as kept.
3. **May one month's overpayment be set against another month's shortfall?** No, since that would
   take a credit back. So if a merge moves a credit to an earlier month, a customer whose contract
   allows no clawback gets the new credit and keeps the old one.
4. **What does "reattributed" change?** Who caused the incident, the contract that it falls under, or
   both.
5. **Is time spent waiting on the customer an outage?** No. Otherwise a customer could earn credits,
   and a right to leave, by not answering.
6. **Does a merged incident run while none of its tickets is open?** No. If the review finds that the
   service stayed down between two tickets, correct the time at which the first was resolved.
7. **May tickets of different contracts be merged?** No, since one customer's report would start
   another's clocks. For an outage that hit several customers, give one merge for each contract.
8. **Does starting a wait stop the clocks before the vendor has responded?** Yes. So a severe ticket
   that's marked as waiting on arrival, and resolved a week later, earns nothing. The alternative is to
   ignore a wait until the first response.
9. **Does closing a duplicate count as the merged incident's response?** Yes, since a response clock
   stops at the first response or resolution on any of the incident's tickets. So a duplicate that's
   closed in silence can erase a late response, and its credit may be taken back. The alternative is to
   count a resolution only when it leaves none of the tickets open.
10. **Does a merged incident wait on the customer when just one of its tickets does?** No, only while
    all its open tickets do. So a duplicate that nobody updated turns the main ticket's wait into an
    outage. The alternative is to let any ticket's wait stop the incident.
11. **Are months that no finding touches settled too?** Yes, so that a past mistake is put right. But
    if a case gives a month's credit and leaves out its tickets, a contract that allows clawback takes
    that credit back. The alternative is to take back no more than the findings removed.
12. **Do seconds count?** No, they're dropped from each time. So each stretch between waits can be up
    to a minute off, either way, and 29 min 20 s in two stretches can miss a target of 30. The
    alternative is to add up the exact time.
13. **Is a repeat a mistake?** Not in events, merges or issued credits. A ticket may be resolved, or
    start waiting, twice in a row. A merge may name a ticket twice. Two equal credits both count. The
    alternative is to refuse those, which would catch a typo or a row that was pasted twice.

## Rules that must always hold
1. A merged incident starts at its earliest report, and no ticket is lost or counted in two incidents.
2. A minute of outage counts once, however many tickets cover it.
3. Time spent waiting on the customer is never held against the vendor.
4. A month's credits never exceed the contract's cap.
5. A credit that was granted is taken back only where the contract expressly allows it.
6. The customer gets all that a month is due, and is never paid for that month twice.
7. The customer is told of a right to leave exactly when the contract's conditions for it are met.

## Other rules
- Events may be listed in any order. Those in the same microsecond happen in the order listed.
- A case is refused if an event is before its report or after `as_of`, or if a ticket resumes when it
  isn't waiting, waits when it's resolved, or reopens when it isn't resolved.
- Starting a wait isn't a response, and a response doesn't end a wait.
- A reopened ticket's repair clock carries on from where it stopped.
- Merging tickets that are already one incident only sets its severity and cause.
- A target is missed when its clock is over the limit, and a tier is reached when availability is
  strictly below it.
- A missed target counts once, in the month in which its incident started. An outage minute counts in
  the month that it falls in.
- Outage minutes count around the clock, even if the severity's clocks keep business hours. Outages
  that overlap count once even if they aren't merged.
- Availability is measured against the whole month, even one that's still in progress.
- Tiers don't add up. A month gets the largest availability credit and the largest penalty that it
  reaches, on top of its credits for missed targets.
- A month is bad or good by its service, whatever was paid for it.
- A shift that doesn't close after it opens ends on the next day, and a holiday cancels the shift that
  opens on it.
- A local time that's skipped or repeated counts when the clocks first reach it. So a month that has
  begun carries on, even if the clocks then go back to the day before.
- A statement runs from the contract's first month with a ticket or a credit, through the month of
  `as_of`.
- Each month that meets a termination condition gives its own right, and only a bad month can complete
  a count of bad months. Notice periods aren't modeled, so a right that was already held may have lapsed.
- A termination condition that a contract repeats counts once.
- Months have to be in the years 1 to 9998, and sums of cents have to fit in a signed 64-bit number.
