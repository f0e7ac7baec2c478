#!/bin/sh
# Runs the built program on one merge of 120,000 tickets, three for each minute. Each is closed
# without a word after two minutes, so only the last resolutions count as a response.
set -eu

scratch=$(mktemp -d)
trap 'rm -rf "$scratch"' EXIT
cd "$scratch"

awk 'function at(minute) {
  return sprintf("\"2026-01-%02dT%02d:%02d:00Z\"", 1 + minute / 1440, minute / 60 % 24, minute % 60)
}
BEGIN {
  print "{\"as_of\": \"2026-02-01T00:00:00Z\", \"issued_credits\": [], \"contracts\": [{"
  print "\"id\": \"acme\", \"monthly_cap_cents\": 10000, \"severities\": {\"minor\": {},"
  print "\"severe\": {\"response\": {\"minutes\": 30, \"credit_cents\": 100}}}}], \"tickets\": ["
  for (i = 0; i < 120000; i++) {
    printf "%s{\"id\": \"T%d\", \"contract\": \"acme\", \"severity\": \"minor\",", i ? "," : "", i
    printf "\"reported_at\": %s,", at(int(i / 3))
    printf "\"events\": [{\"at\": %s, \"type\": \"resolved\"}]}\n", at(int(i / 3) + 2)
  }
  print "], \"findings\": [{\"type\": \"merge\", \"severity\": \"severe\", \"tickets\": ["
  for (i = 0; i < 120000; i++) printf "%s\"T%d\"\n", i ? "," : "", i
  print "]}]}"
}' > case.json

"$PROGRAM" case.json > out
grep -qx 'Additional credit: 1.00' out
grep -q '^Now .* 40001 of 30, missed' out
