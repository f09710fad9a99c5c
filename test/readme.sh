#!/bin/sh
# Runs each example in README.md, and checks that it prints the block of text that follows it.
set -eu

library=$(cd "$(dirname "$0")/.." && pwd)
work=$(mktemp -d)
trap 'rm -rf "$work"' EXIT
cd "$work"

# The first example goes in 1.sh or 1.stet, and what it prints in 1.text.
awk '
  /^```(sh|stet)$/ { example += 1 }
  /^```./ { file = example "." substr($0, 4); next }
  /^```$/ { file = "" }
  file { print > file }
' "$library/README.md"

# The command is already built, so it's put where the examples would build it.
mkdir tmp
cp "$PROGRAM" tmp/gift-trace
ln -s "$library/examples" examples
for example in *.sh; do
  grep -v '^stet build ' "$example" > commands
  sh commands > printed
  diff "${example%.sh}.text" printed
done

stet new app tool empty > /dev/null
(cd app && stet add "$library" video/gifts)
for example in *.stet; do
  cp "$example" app/src/main.stet
  (cd app && stet run src/main.stet) > printed
  diff "${example%.stet}.text" printed
done
