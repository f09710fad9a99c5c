#!/bin/sh
# Runs a long history through the built program, and checks that the printed shares add up to
# every millionth that was paid, and the store's fees to just what it charged.
set -eu

work=$(mktemp -d)
trap 'rm -rf "$work"' EXIT
cd "$work"

packs=${PACKS:-50000}

# Each pack has 77 coins. Small gifts to many creators spend 40 for each pack, and then one gift
# with a thousand co-hosts spends the rest.
awk -v packs="$packs" 'BEGIN {
  print "{\"terms\": {\"spending_order\": \"bonus_first\", \"app_percent\": 47.5}, \"events\": ["
  for (i = 0; i < packs; i++) {
    printf "{\"type\": \"purchase\", \"store\": \"Store\", \"price\": 0.99, \"paid_coins\": 70, "
    printf "\"bonus_coins\": 7, \"tax_percent\": 8.875, \"store_fee_percent\": %d, ", i % 31
    printf "\"store_fee_flat\": 0.%d0},\n", i % 4
  }
  for (i = 0; i < packs; i++) {
    printf "{\"type\": \"gift\", \"name\": \"Rose\", \"coins\": 40, \"to\": {\"creator\": "
    printf "\"c%d\", \"agency\": {\"name\": \"a\", \"percent\": 15}}},\n", i % 20000
  }
  printf "{\"type\": \"gift\", \"name\": \"Lion\", \"coins\": %d, ", packs * 37
  printf "\"to\": {\"creator\": \"c\", \"cohosts\": ["
  for (i = 0; i < 1000; i++) printf "%s{\"name\": \"h%d\", \"percent\": 0.07}", i ? ", " : "", i
  print "]}}]}"
}' > history.json

"$PROGRAM" history.json > receipts

# Adds up the rows with these labels, in millionths. An amount has from two to six places.
total_of() {
  awk -v labels="^($1) " '$0 ~ labels {
    gsub(/,/, "", $NF)
    split($NF, digits, ".")
    total += digits[1] * 1000000 + substr(digits[2] "0000", 1, 6)
  } END { printf "%.0f", total }' receipts
}

millionths=$(total_of 'Tax|Store fees|App|Agency:|Co-host:|Creator:')
if [ "$millionths" != $((packs * 990000)) ]; then
  echo "the shares add up to $millionths millionths, but $((packs * 990000)) were paid"
  exit 1
fi

# Tax leaves 91 cents of each price.
charged=$(awk -v packs="$packs" 'BEGIN {
  for (i = 0; i < packs; i++) cents += int((91 * (i % 31) + 50) / 100) + i % 4 * 10
  printf "%.0f", cents * 10000
}')

fees=$(total_of 'Store fees')
if [ "$fees" != "$charged" ]; then
  echo "the store's fees add up to $fees millionths, but it charged $charged"
  exit 1
fi
