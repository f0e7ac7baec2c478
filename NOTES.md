# Notes

## Rules that must always hold
1. A merged incident starts at its earliest report, and no ticket is lost or counted in two incidents.
2. A minute of outage counts once, however many tickets cover it.
3. Time spent waiting on the customer, as the findings leave it, is never held against the vendor.
4. A month's credits never exceed the contract's cap.
5. A credit that was granted is taken back only where the contract expressly allows it, so an
   overpayment that the customer keeps stays out of the balance.
6. The customer gets all that a month is due, and is never paid for that month twice.
7. The customer is told of a right to leave exactly when the contract's conditions for it are met.
8. Closing one ticket never counts as a response while another ticket of the same incident is still open.
9. If a case is accepted with a ticket's events listed oldest first, then reversing that list gives the
   same statements or a refusal, and never a different answer.
10. A correction changes whether an incident runs only within its own period, and never changes another
    incident.
11. Adding a `customer_time` never raises what any month is due, and adding a `vendor_time` or a
    `disregard_response` never lowers it.
12. A credit issued under one contract never changes another contract's balance.
13. Once each month's settlement is carried out and recorded in the issued credits, the same findings give
    a balance of 0.
14. The summary points out every month that's overpaid both before and after the review, and no other.
15. A statement names the tickets of just the incidents that the review changed. So if any month's figures
    change, it names at least one.

## Other rules
These are the ones that neither SPEC.md nor README.md gives.

### Tickets and findings
- Events may be listed in any order. Those in the same microsecond have the same time, and happen in the
  order listed.
- A case is refused if an event is before its report or after `as_of`, or if a ticket resumes when it
  isn't waiting, waits when it's resolved, or reopens when it isn't resolved.
- A response doesn't end a wait.
- Every `resolved` event is a resolution for the response clock, even if its ticket was already resolved.
- Tickets of different contracts can't be merged, since one customer's report would start another's
  clocks. For an outage that hit several customers, give one merge for each contract.
- Merging tickets that are already one incident only sets its severity and cause.
- A case with several mistakes is refused for the first of these: a ticket that's listed twice, and then a
  mistake in `earlier_findings`, in a ticket's events, in `findings`, or against the contracts. Within a
  period, the order is an unknown ticket, an `until` that isn't after `from`, an `until` after `as_of`, and
  a `from` before the incident's earliest report.

### Credits and rights
- An outage minute counts in the month that it falls in, and around the clock, even if the severity's
  clocks keep business hours.
- Availability is measured against the whole month, even one that's still in progress. The month gets the
  largest credit of the tiers that it's strictly below, on top of its credits for missed targets.
- The service credit is paid first, and the penalty gets the room that's left under the cap.
- Two equal credits both count.
- A termination condition that a contract repeats counts once.
- Notice periods aren't modeled, so a right that was already held may have lapsed.
- Sums of cents have to fit in a signed 64-bit number.

### The calendar
- A shift that doesn't close after it opens ends on the next day, and a holiday cancels the shift that
  opens on it.
- A local time that's skipped or repeated counts when the clocks first reach it. So a month that has
  begun carries on, even if the clocks then go back to the day before.
- Months have to be in the years 1 to 9998.
