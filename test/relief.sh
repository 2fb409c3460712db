#!/bin/sh
# Finds reliefs on a line with three times as many people as benches, and checks them against the
# cards that are printed without --relief.
set -eu

# Every 20th task needs one of three skills. A worker has none, one or two of them.
awk 'BEGIN {
  print "[line]\nshape|straight\nbenches|1000\nwalk|0.8\ncrew|1\n[tasks]"
  for (n = 1; n <= 10000; n++) {
    after = n > 1 ? "t" (n - 1) : ""
    print "t" n "||" (10 + n * 37 % 51) / 10 "|" after "|" (n % 20 ? "" : "s" n % 3) "|"
  }
  print "[workers]"
  for (n = 1; n <= 3000; n++) print "w" n "|" (n % 2 ? "" : "s" n % 3 (n % 10 ? "" : ",s" (n + 1) % 3))
}' > line.txt

timeout 120 "$PROGRAM" line.txt --save without.plan > without.txt
timeout 120 "$PROGRAM" line.txt --save with.plan --relief > with.txt
cmp without.plan with.plan

# The cards are read twice: to choose the reliefs, and then to write them in.
awk '
  function can_do(worker, station,    skill, n) {
    for (n = split(needs[station], skill, " "); n > 0; n--) {
      if (!index(skills[worker], skill[n])) return 0
    }
    return 1
  }

  FNR == 1 { pass++ }
  pass == 1 { split($0, cell, "|"); skills[cell[1]] = /^w/ ? cell[2] : cell[5]; next }
  /^STATION/ { station = $2 + 0 }

  pass == 2 {
    if ($2 ~ /^w[0-9]/ && $1 ~ /^[0-9]/) { pace[$1] = $NF + 0; stations = $1 }
    if ($2 ~ /^t[0-9]/) needs[station] = needs[station] " " skills[$2]
    next
  }

  sub(/^Free for other work: /, "") {
    count = split($0, spare, ", ")
    for (at = 1; at <= count; at++) {
      best = 0
      for (n = 1; n <= stations; n++) {
        if (!(n in relief) && (!best || pace[n] > pace[best]) && can_do(spare[at], n)) best = n
      }

      if (best) { relief[best] = spare[at]; posted = posted ", " spare[at] " at station " best }
      else free = free ", " spare[at]
    }

    print "Relief: " substr(posted, 3) "\nFree for other work: " substr(free, 3)
    next
  }

  { print }
  /^Work / && station in relief { print "Relief: " relief[station] }
' line.txt without.txt without.txt | cmp - with.txt

[ "$(grep -c '^Relief: ' with.txt)" -gt 900 ]
