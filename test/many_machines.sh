#!/bin/sh
# The search's budget has to count every bench that it tries for a machine. When it didn't, this
# small line ran for minutes. It takes about 4 s.
set -eu

awk 'BEGIN {
  print "[line]\nshape|u\nbenches|100000\nwalk|0.01\ncross|0.01\n[equipment]"
  printf "jig|1"
  for (bench = 11; bench < 100000; bench += 10) printf ",%d", bench
  print "\n[tasks]"
  for (n = 0; n < 30; n++) print "t" n "||" 3 + n % 7 "|||jig"
  print "[workers]"
  for (n = 0; n < 10; n++) print "w" n "|"
}' > line.txt

timeout 60 "$PROGRAM" line.txt > cards.txt || { echo "no plan within a minute"; exit 1; }

# The work comes to 175 s, in whole seconds, so ten people can't do better than this.
grep -q '^Pace: a unit every 18.00 s' cards.txt || { head -5 cards.txt; exit 1; }
