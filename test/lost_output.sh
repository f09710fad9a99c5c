#!/bin/sh
# Checks that receipts which can't be written aren't reported as a success.
set -u

if [ ! -w /dev/full ]; then
  echo "there's no /dev/full to write to" > "$SKIP_FILE"
  exit 0
fi

work=$(mktemp -d)
trap 'rm -rf "$work"' EXIT
cd "$work"

echo '{"terms": {"spending_order": "paid_first", "app_percent": 50}, "events": []}' > history.json
"$PROGRAM" --json history.json > /dev/full 2> errors
code=$?

if [ "$code" != 3 ] || ! grep -q '^gift-trace: the output is incomplete' errors; then
  echo "it exited with $code, and said: $(cat errors)"
  exit 1
fi
