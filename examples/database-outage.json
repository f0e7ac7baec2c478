{
  "as_of": "2026-04-06T09:00:00-04:00",
  "contracts": [
    {
      "id": "acme",
      "time_zone": "America/New_York",
      "business_hours": {
        "days": ["mon", "tue", "wed", "thu", "fri"],
        "opens": "09:00",
        "closes": "17:00",
        "holidays": ["2026-02-16"]
      },
      "severities": {
        "severe": {
          "response": {"minutes": 30, "credit_cents": 25000},
          "repair": {"minutes": 240, "credit_cents": 75000},
          "is_outage": true
        },
        "minor": {
          "clock": "business_hours",
          "response": {"minutes": 240, "credit_cents": 5000},
          "repair": {"minutes": 1440, "credit_cents": 5000}
        }
      },
      "availability": [
        {"below_percent": 99.9, "credit_cents": 100000},
        {"below_percent": 99, "credit_cents": 175000}
      ],
      "repeat_penalties": [
        {"bad_months_in_a_row": 2, "penalty_cents": 50000},
        {"bad_months_in_a_row": 3, "penalty_cents": 100000}
      ],
      "monthly_cap_cents": 300000,
      "termination": [{"type": "bad_months_in_a_row", "count": 3}]
    }
  ],
  "tickets": [
    {
      "id": "T-100", "contract": "acme", "severity": "severe",
      "reported_at": "2026-01-20T10:00:00-05:00",
      "events": [
        {"at": "2026-01-20T10:10:00-05:00", "type": "responded"},
        {"at": "2026-01-20T11:30:00-05:00", "type": "resolved"}
      ]
    },
    {
      "id": "T-201", "contract": "acme", "severity": "minor",
      "reported_at": "2026-02-13T16:00:00-05:00",
      "events": [
        {"at": "2026-02-13T16:50:00-05:00", "type": "responded"},
        {"at": "2026-02-13T20:00:00-05:00", "type": "resolved"}
      ]
    },
    {
      "id": "T-202", "contract": "acme", "severity": "minor",
      "reported_at": "2026-02-13T18:00:00-05:00",
      "events": [
        {"at": "2026-02-13T21:00:00-05:00", "type": "responded"},
        {"at": "2026-02-13T21:00:00-05:00", "type": "waiting_on_customer"},
        {"at": "2026-02-13T23:00:00-05:00", "type": "resumed"},
        {"at": "2026-02-14T01:00:00-05:00", "type": "resolved"}
      ]
    },
    {
      "id": "T-203", "contract": "acme", "severity": "minor",
      "reported_at": "2026-02-13T22:30:00-05:00",
      "events": [{"at": "2026-02-14T02:00:00-05:00", "type": "resolved"}]
    },
    {
      "id": "T-300", "contract": "acme", "severity": "minor",
      "reported_at": "2026-03-10T09:00:00-04:00",
      "events": [
        {"at": "2026-03-10T14:00:00-04:00", "type": "responded"},
        {"at": "2026-03-11T10:00:00-04:00", "type": "resolved"}
      ]
    }
  ],
  "issued_credits": [
    {"contract": "acme", "month": "2026-01", "cents": 100000},
    {"contract": "acme", "month": "2026-03", "cents": 5000}
  ],
  "findings": [
    {"type": "merge", "tickets": ["T-201", "T-202", "T-203"], "severity": "severe"}
  ]
}
