#!/bin/sh
# Plans a U of 1,000 tasks and 100 people, and checks the printed cards against the input without
# using any of the program's own code.
set -eu

# Task n has a time from 1 to 6 s, one prerequisite, and perhaps a skill. Each worker has two skills.
awk 'BEGIN {
  print "[line]\nshape|u\nbenches|130\nwalk|0.8\ncross|1.2\n[equipment]\noven|30\ntester|100\n[tasks]"
  for (n = 1; n <= 1000; n++) {
    after = n > 7 ? "t" (n - 1 - n * 31 % 7) : ""
    skill = n % 4 == 0 ? "s" int(n / 4) % 3 : ""
    machine = n == 230 ? "oven" : n == 770 ? "tester" : ""
    print "t" n "||" (10 + n * 37 % 51) / 10 "|" after "|" skill "|" machine
  }
  print "[workers]"
  for (n = 1; n <= 103; n++) print "w" n "|s" n % 3 ",s" (n + 1) % 3
}' > line.txt

"$PROGRAM" line.txt --absent w1,w2,w3 > cards.txt

awk '
  function refuse(why) { print why; failed = 1; exit 1 }
  function column(bench) { return bench <= 65 ? bench : 131 - bench }

  NR == FNR {
    split($0, cell, "|")
    if (/^t[0-9]/) { time[cell[1]] = cell[3]; after[cell[1]] = cell[4]; needs[cell[1]] = cell[5] }
    if (/^w[0-9]/) skills[cell[1]] = cell[2]
    next
  }

  /^Output:/ { output = $2 }
  /^Pace:/ { pace = $5 }
  /^STATION/ {
    worker = $3
    if (NF != 3 || worker in busy || worker ~ /^w[123]$/) refuse("wrong crew: " $0)
    busy[worker] = 1
    work = 0; near = 999; far = 0; outward = 0; homeward = 0
  }

  worker && $2 in time {
    if ($2 in bench) refuse($2 " is on two cards")
    if (needs[$2] != "" && !index(skills[worker], needs[$2])) refuse(worker " cannot do " $2)
    bench[$2] = $1; row[$2] = FNR; work += time[$2]
    if (column($1) < near) near = column($1)
    if (column($1) > far) far = column($1)
    if ($1 <= 65) outward = 1; else homeward = 1
  }

  /^Work / {
    round = work + 2 * 0.8 * (far - near) + 2 * 1.2 * outward * homeward
    if (round > slowest) slowest = round
  }

  END {
    if (failed) exit 1
    for (task in time) {
      if (!(task in bench)) refuse(task " is on no card")
      total += time[task]
      first = after[task]
      if (first == "") continue
      if (bench[first] > bench[task] || (bench[first] == bench[task] && row[first] > row[task])) {
        refuse(task " comes before " first)
      }
    }

    if (bench["t230"] != 30 || bench["t770"] != 100) refuse("a task is away from its machine")
    if (sprintf("%.2f", slowest) != pace "") refuse("the pace is " pace ", not " slowest)
    if (output > 3600 / pace || output <= 3600 / pace - 0.1) refuse("wrong output: " output)
    if (pace > 1.05 * total / 100) refuse("a pace of " pace " is over 5% from an even share")
  }
' line.txt cards.txt
