#!/bin/sh
# The owner's line of 80 stations, where the search alone finds no good plan. Chi is free, and has
# Lan's skills. It takes about 10 s.
set -eu

cp "$(dirname "$0")"/eighty_stations/*.txt .
timeout 120 "$PROGRAM" line.txt --absent Lan --from usual.txt --enough 180 --save saved.txt > cards.txt

cat > expected.txt <<END
Straight line, 81 of 82 workers present
Absent: Lan

Output: 180.0 units an hour
Pace: a unit every 20.00 s, set by stations $(seq -s ', ' 80)
No faster plan exists.

Changes: 1
  Chi: free -> bench 5

END

head -10 cards.txt | diff expected.txt -
sed 's/Lan/Chi/' usual.txt | cmp - saved.txt
