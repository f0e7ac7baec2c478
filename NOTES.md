# Notes

## Open questions about the spec
None.

## Rules that must always hold
1. A merged incident starts at its earliest report, and no ticket is lost or counted in two incidents.
2. A minute of outage counts once, however many tickets cover it.
3. Time spent waiting on the customer, as the findings leave it, is never held against the vendor.
4. A month's credits never exceed the contract's cap.
5. A credit that was granted is taken back only where the contract expressly allows it.
6. The customer gets all that a month is due, and is never paid for that month twice.
7. The customer is told of a right to leave exactly when the contract's conditions for it are met.
8. Closing one ticket never counts as a response while another ticket of the same incident is still open.
9. If a case is accepted with a ticket's events listed oldest first, then reversing that list gives the
   same statements or a refusal, and never a different answer.
10. A correction changes whether an incident runs only within its own period, and never changes another
    incident.
11. Adding a `customer_time` never raises what any month is due, and adding a `vendor_time` or a
    `disregard_response` never lowers it.
12. A credit issued under one contract never changes another contract's balance.
13. Once each month's settlement is carried out and recorded in the issued credits, the same findings give
    a balance of 0.
14. An overpayment that the customer keeps stays out of the balance.
15. The summary points out every month that's overpaid both before and after the review, and no other.
16. A statement names the tickets of just the incidents that the review changed. So if any month's figures
    change, it names at least one.

## Other rules
- Events may be listed in any order. Those in the same microsecond have the same time. They happen in the
  order listed, unless a repeat ties with a `reopened` or `resumed` event, which is refused.
- A case is refused if an event is before its report or after `as_of`, or if a ticket resumes when it
  isn't waiting, waits when it's resolved, or reopens when it isn't resolved.
- Starting a wait isn't a response, and a response doesn't end a wait.
- A wait stops the clocks even before any response.
- Outside a `customer_time`, a merged incident waits on the customer only while all its open tickets do.
- Seconds are dropped from each time before minutes are counted.
- Every `resolved` event is a resolution for the response clock, even if its ticket was already resolved.
- A reopened ticket's repair clock carries on from where it stopped.
- A merged incident doesn't run while none of its tickets is open. If the review finds that the service
  stayed down between two tickets, give a `vendor_time` for the gap.
- A period corrects the named ticket's whole incident as it then stands, and the later of two periods
  wins. A later merge runs whenever any of its parts, as corrected, did.
- No correction moves an incident's start, or changes whether it or a ticket is open.
- A resolution isn't a response if its minute is in any `vendor_time` of its incident, even one that was
  found before a merge, or was overridden. A `responded` event in either kind of period still counts.
- A `disregard_response` applies to the named ticket alone, and leaves a resolution in that minute as it is.
- Added and removed minutes compare an incident with its tickets as recorded, and not with an earlier
  review's result.
- An incident that the findings leave with the same figures and minutes hasn't changed, even if they
  name it.
- A period with several mistakes is refused for the first of these: an unknown ticket, an `until` that
  isn't after `from`, an `until` after `as_of`, and a `from` before the incident's earliest report.
- Tickets of different contracts can't be merged, since one customer's report would start another's
  clocks. For an outage that hit several customers, give one merge for each contract.
- Merging tickets that are already one incident only sets its severity and cause.
- A reattribution changes who caused the incident, the contract that it falls under, or both.
- A target is missed when its clock is over the limit, and a tier is reached when availability is
  strictly below it.
- A missed target counts once, in the month in which its incident started. An outage minute counts in
  the month that it falls in.
- Outage minutes count around the clock, even if the severity's clocks keep business hours. Outages
  that overlap count once even if they aren't merged.
- Time spent waiting on the customer isn't an outage.
- Availability is measured against the whole month, even one that's still in progress.
- Tiers don't add up. A month gets the largest availability credit and the largest penalty that it
  reaches, on top of its credits for missed targets.
- The monthly cap covers repeat-failure penalties. The service credit is paid first, and the penalty
  gets the room that's left.
- If more than the cap was already issued, and the contract allows no clawback, the customer keeps the
  money, nothing is added, and the excess is reported as kept.
- One month's overpayment is set against another's shortfall only in the balance, and only if the contract
  allows clawback. So if a merge moves a credit to an earlier month, a customer whose contract allows no
  clawback gets the new credit and keeps the old one.
- Months that no finding touches are settled too. So if a case gives a month's credit and leaves out its
  tickets, a contract that allows clawback takes that credit back.
- Two equal credits both count.
- A month is bad or good by its service, whatever was paid for it.
- A shift that doesn't close after it opens ends on the next day, and a holiday cancels the shift that
  opens on it.
- A local time that's skipped or repeated counts when the clocks first reach it. So a month that has
  begun carries on, even if the clocks then go back to the day before.
- A statement runs from the contract's first month with a ticket or a credit, through the month of
  `as_of`.
- Each month that meets a termination condition gives its own right, and only a bad month can complete
  a count of bad months. Notice periods aren't modeled, so a right that was already held may have lapsed.
- A termination condition that a contract repeats counts once.
- Months have to be in the years 1 to 9998, and sums of cents have to fit in a signed 64-bit number.
