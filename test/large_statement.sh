#!/bin/sh
# Runs a year of gifts to 200,000 creators through the built program, and checks that the printed
# statements of its two halves account for every cent.
set -eu

work=$(mktemp -d)
trap 'rm -rf "$work"' EXIT
cd "$work"

creators=${CREATORS:-200000}

# Each creator gets one gift of 60 coins, after a pack of 70 is bought for 0.99.
awk -v creators="$creators" 'BEGIN {
  print "{\"terms\": {\"spending_order\": \"paid_first\", \"app_percent\": 47.5}, \"events\": ["
  for (i = 0; i < creators; i++) {
    date = sprintf("\"date\": \"2026-%02d-15\"", 1 + int(i * 12 / creators))
    printf "%s{\"type\": \"purchase\", %s, \"store\": \"s%d\", ", i ? "," : "", date, i % 7
    printf "\"price\": 0.99, \"paid_coins\": 70, "
    printf "\"tax_percent\": 8.875, \"store_fee_percent\": %d},\n", i % 31
    printf "{\"type\": \"gift\", %s, \"name\": \"Rose\", \"coins\": 60, \"to\": ", date
    printf "{\"creator\": \"c%d\", \"agency\": {\"name\": \"a%d\", \"percent\": 15}}}\n", i, i % 100
  }
  print "]}"
}' > history.json

"$PROGRAM" --statement --to 2026-06-30 history.json > first
"$PROGRAM" --statement --from 2026-07-01 history.json > second

# Without its commas and points, an Amount is in cents and an Exact in millionths.
cat first second | tr -d ',.' | awk -v creators="$creators" '
  function check(holds, problem) { if (!holds) { print problem; failed = 1 } }
  /^Opening / { check($2 == coins && $NF == held, "Opening is not the last Closing: " $0) }
  /^Closing / { coins = $2; held = $NF }
  /^Spent / { spent += $NF }
  /^Creator: / { lines += 1 }
  /^(Creator:|Agency:|App|Store:|Tax) / {
    paid_out += $(NF - 1)
    gap = $(NF - 1) * 10000 - $NF
    check(-10000 < gap && gap < 10000, "an Amount is a cent or more from its Exact: " $0)
  }
  /^Tax / { check(paid_out == spent, "the Amounts come to " paid_out ", but Spent to " spent) }
  END {
    check(lines == creators, "there are lines for " lines " creators")
    check(spent + held == creators * 99, spent " cents were spent, and " held " are held")
    exit failed
  }'
