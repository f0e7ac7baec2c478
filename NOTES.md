# Notes

## Open questions about the spec
Each has the answer that the program gives today.

1. **Does the monthly cap cover repeat-failure penalties?** Yes. The service credit is paid first,
   and the penalty gets the room that's left.
2. **What if more than the cap was already issued, and the contract allows no clawback?** The two
   rules collide. The customer keeps the money, nothing is added, and the excess is reported as kept.
3. **May one month's overpayment be set against another month's shortfall?** No, since that would
   take a credit back. So if a merge moves a credit to an earlier month, a customer whose contract
   allows no clawback gets the new credit and keeps the old one.
4. **What does "reattributed" change?** Who caused the incident, the contract that it falls under, or
   both.
5. **Is time spent waiting on the customer an outage?** No. Otherwise a customer could earn credits,
   and a right to leave, by not answering.
6. **Does a merged incident run while none of its tickets is open?** No. If the review finds that the
   service stayed down between two tickets, correct the time at which the first was resolved.
7. **May tickets of different contracts be merged?** No, since one customer's report would start
   another's clocks. For an outage that hit several customers, give one merge for each contract.

## Rules that must always hold
1. A merged incident starts at its earliest report, and no ticket is lost or counted in two incidents.
2. A minute of outage counts once, however many tickets cover it.
3. Time spent waiting on the customer is never held against the vendor.
4. A month's credits never exceed the contract's cap.
5. A credit that was granted is taken back only where the contract expressly allows it.
6. The customer gets all that a month is due, and is never paid for that month twice.
7. The customer is told of a right to leave exactly when the contract's conditions for it are met.
