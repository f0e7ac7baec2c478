#!/bin/sh
# Checks that README.md's two examples give what it says that they do.
set -eu

library=$PWD
scratch=$(mktemp -d)
trap 'rm -rf "$scratch"' EXIT

# Prints README.md's first fenced block in this language.
block() {
  awk -v fence="\`\`\`$1" 'inside && /^```/ { exit } inside; $0 == fence { inside = 1 }' "$library/README.md"
}

"$PROGRAM" examples/database-outage.json > "$scratch/summary"
block text | diff - "$scratch/summary"

stet new "$scratch/billing" tool empty
cd "$scratch/billing"
stet add "$library" vendor/recredit
cp "$library/examples/database-outage.json" src/case.json
block stet > src/main.stet
stet run > printed
echo 'acme: 400000 cents' | diff - printed
