#!/bin/sh
# Runs the built program on 120,000 tickets with 10,000 corrections. Each hour has 12 tickets that
# last two minutes, and don't touch. They join one incident a ticket at a time, newest first, and it's
# corrected after each hour's: by turns, 3 minutes are added, 2 removed, 1 removed, or a response is
# disregarded.
set -eu

scratch=$(mktemp -d)
trap 'rm -rf "$scratch"' EXIT
cd "$scratch"

awk 'function at(minute,  day) {
  day = int(minute / 1440)
  return sprintf("\"%d-%02d-%02dT%02d:%02d:00Z\"", \
    2024 + day / 336, 1 + day / 28 % 12, 1 + day % 28, minute / 60 % 24, minute % 60)
}
function period(type, i, minutes) {
  printf ",{\"type\": \"%s\", \"ticket\": \"T119999\",", type
  printf "\"from\": %s, \"until\": %s}\n", at(5 * i), at(5 * i + minutes)
}
BEGIN {
  print "{\"as_of\": \"2026-01-01T00:00:00Z\", \"issued_credits\": [], \"contracts\": [{"
  print "\"id\": \"acme\", \"monthly_cap_cents\": 10000, \"severities\": {\"minor\": {},"
  print "\"severe\": {\"is_outage\": true}}}], \"tickets\": ["
  for (i = 0; i < 120000; i++) {
    printf "%s{\"id\": \"T%d\", \"contract\": \"acme\", \"severity\": \"minor\",", i ? "," : "", i
    printf "\"reported_at\": %s, \"events\": [", at(5 * i)
    printf "{\"at\": %s, \"type\": \"responded\"},", at(5 * i + 1)
    printf "{\"at\": %s, \"type\": \"resolved\"}]}\n", at(5 * i + 2)
  }
  print "], \"findings\": ["
  for (i = 119998; i >= 0; i--) {
    printf "%s{\"type\": \"merge\", \"severity\": \"severe\",", (i < 119998) ? "," : ""
    printf "\"tickets\": [\"T%d\", \"T%d\"]}\n", i, i + 1
    if (i % 48 == 36) period("vendor_time", i, 5)
    if (i % 48 == 24) period("customer_time", i, 5)
    if (i % 48 == 12) period("customer_time", i, 1)
    if (i % 48 == 0) {
      printf ",{\"type\": \"disregard_response\", \"ticket\": \"T%d\", \"at\": %s}\n", i, at(5 * i + 1)
    }
  }
  print "]}"
}' > case.json

"$PROGRAM" case.json > out
grep -q '^Now .* vendor  *2  *240000  *T0, .* T119999 (7500 min added, 7500 removed)$' out
