Contract acme
Additional credit: 4,000.00
Taken back: 0.00
Balance: credit the customer 4,000.00
New right to terminate: 3 bad months in a row, as of 2026-03

Month    Outage min  Bad run           Penalty       Due    Issued       Add  Take back  Kept
2026-01          90        1              0.00  1,000.00  1,000.00      0.00       0.00  0.00
2026-02    0 -> 510   0 -> 2    0.00 -> 250.00  3,000.00      0.00  3,000.00       0.00  0.00  capped
2026-03           0   1 -> 3  0.00 -> 1,000.00  1,050.00     50.00  1,000.00       0.00  0.00
2026-04           0        0              0.00      0.00      0.00      0.00       0.00  0.00

     Start (UTC)       Severity  Cause   Response min      Repair min          Tickets
Was  2026-02-13 21:00  minor     vendor  50 of 240         60 of 1440          T-201
Was  2026-02-13 23:00  minor     vendor  0 of 240          0 of 1440           T-202
Was  2026-02-14 03:30  minor     vendor  0 of 240          0 of 1440           T-203
Now  2026-02-13 21:00  severe    vendor  50 of 30, missed  510 of 240, missed  T-201, T-202, T-203
