#!/bin/sh
# Runs the built program on 120,000 tickets over ten years. Each month has 1,000 tickets that cover
# the same hour, and a chain of merges makes each month's tickets one severe outage.
set -eu

scratch=$(mktemp -d)
trap 'rm -rf "$scratch"' EXIT
cd "$scratch"

awk 'BEGIN {
  print "{\"as_of\": \"2026-01-01T00:00:00Z\", \"issued_credits\": [], \"contracts\": [{"
  print "\"id\": \"acme\", \"time_zone\": \"Europe/Berlin\", \"monthly_cap_cents\": 10000,"
  print "\"business_hours\": {\"days\": [\"mon\"], \"opens\": \"09:00\", \"closes\": \"17:00\"},"
  print "\"severities\": {\"minor\": {\"clock\": \"business_hours\"}, \"severe\": {\"is_outage\": true}},"
  print "\"availability\": [{\"below_percent\": 99.9, \"credit_cents\": 100},"
  print "{\"below_percent\": 99.8, \"credit_cents\": 900}]}], \"tickets\": ["
  for (i = 0; i < 120000; i++) {
    month = int(i / 1000)
    day = sprintf("%d-%02d-15", 2016 + int(month / 12), month % 12 + 1)
    printf "%s{\"id\": \"T%d\", \"contract\": \"acme\", \"severity\": \"minor\",", i ? "," : "", i
    printf "\"reported_at\": \"%sT10:00:00Z\",", day
    printf "\"events\": [{\"at\": \"%sT11:00:00Z\", \"type\": \"resolved\"}]}\n", day
  }
  print "], \"findings\": ["
  for (i = 1; i < 120000; i++) {
    if (i % 1000 == 0) continue
    printf "%s{\"type\": \"merge\", \"severity\": \"severe\",", (i > 1) ? "," : ""
    printf "\"tickets\": [\"T%d\", \"T%d\"]}\n", i, i - 1
  }
  print "]}"
}' > case.json

"$PROGRAM" case.json > out
grep -qx 'Additional credit: 120.00' out
grep -qx 'Balance: credit the customer 120.00' out
[ "$(grep -c '^Was' out)" = 120000 ]
[ "$(grep -c '^Now' out)" = 120 ]
