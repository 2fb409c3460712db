#!/bin/sh
# Starts from the sample's full-staff plan at the usual effort. Each search takes about 5 s.
set -eu

charger=$(dirname "$0")/../examples/charger.txt
"$PROGRAM" "$charger" --save usual.txt > full.txt

# Takes the most changes, the least output in tenths of a unit, and then the options.
expect_plan() {
  most=$1 least=$2
  shift 2
  timeout 60 "$PROGRAM" "$charger" --from usual.txt "$@" > cards.txt
  changes=$(sed -n 's/^Changes: //p' cards.txt)
  output=$(sed -n 's/^Output: \([0-9]*\)\.\([0-9]\) .*/\1\2/p' cards.txt)
  if ! { [ "$changes" -le "$most" ] && [ "$output" -ge "$least" ]; }; then
    echo "$*: $changes changes make $output tenths of a unit an hour"
    exit 1
  fi
}

expect_plan 0 1846
sed '/^Changes: 0$/,+1d' cards.txt | cmp - full.txt

# Khoa is the hardest to do without.
expect_plan 6 1846 --absent khoa
expect_plan 11 1756 --absent hung,lan,tuan

# The example in README.md, which has to come out the same each time.
expect_plan 7 1600 --absent hung,lan,tuan --enough 160
grep -qx 'With more changes, the line can make 175.6 units an hour.' cards.txt
"$PROGRAM" "$charger" --from usual.txt --absent hung,lan,tuan --enough 160 | cmp - cards.txt
