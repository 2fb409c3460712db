#!/bin/sh
# Plans large U-shaped lines, and checks the printed cards against the input without using any of the
# program's own code.
set -eu

# Task n has a time from 1 to 6 s, and perhaps a skill. Each worker has two skills, and the first
# three workers are extra. A hard line also has three prerequisites for each task, and some tasks
# that are too slow for one person or two.
make_line() {
  awk -v tasks="$1" -v people="$2" -v is_hard="$3" 'BEGIN {
    print "[line]\nshape|u\nbenches|" people * 1.3 "\nwalk|0.8\ncross|1.2\ncrew|" 2 + is_hard
    print "[equipment]\noven|" people * 0.3 "\ntester|" people "\n[tasks]"
    for (n = 1; n <= tasks; n++) {
      after = n > 7 ? "t" (n - 1 - n * 31 % 7) : ""
      if (is_hard && n > 20) after = after ",t" (n - 8 - n % 5) ",t" (n - 13 - n % 7)
      time = (10 + n * 37 % 51) / 10
      if (is_hard && n % 125 == 61) time = n % 2 ? 50 : 95
      skill = n % 4 == 0 ? "s" int(n / 4) % 3 : ""
      machine = n == tasks * 23 / 100 ? "oven" : n == tasks * 77 / 100 ? "tester" : ""
      print "t" n "||" time "|" after "|" skill "|" machine
    }
    print "[workers]"
    for (n = 1; n <= people + 3; n++) print "w" n "|s" n % 3 ",s" (n + 1) % 3
  }'
}

# Times are in hundredths of a second.
check_cards() {
  awk -v people="$1" -v is_hard="$2" '
    function refuse(why) { print why; failed = 1; exit 1 }
    function hundredths(seconds) { return int(seconds * 100 + 0.5) }
    function column(bench) { return bench <= benches / 2 ? bench : benches + 1 - bench }

    NR == FNR {
      split($0, cell, "|"); name = cell[1]
      if (name == "benches") benches = cell[2]
      if (name == "oven" || name == "tester") stands_at[name] = cell[2]
      if (/^w[0-9]/) skills[name] = cell[2]
      if (/^t[0-9]/) {
        time[name] = hundredths(cell[3]); after[name] = cell[4]
        needs[name] = cell[5]; machine[name] = cell[6]
      }
      next
    }

    /^  [a-z][0-9]+: / { next }
    /^Output:/ { output = $2 }
    /^Pace:/ { pace = hundredths($5) }
    /^STATION/ {
      station = $2
      size = split(substr($0, index($0, ":") + 2), crew, ", ")
      if (size < 1 || size > 2 + is_hard) refuse("wrong crew: " $0)
      for (n = 1; n <= size; n++) {
        worker = crew[n]
        if (!(worker in skills) || worker in busy || worker ~ /^w[123]$/) refuse("wrong crew: " $0)
        busy[worker] = 1
      }

      crews_of[size]++
      work = 0; longest = 0; near = benches; far = 0; outward = 0; homeward = 0
      says_in_turn = 0; says_both_arms = 0
    }

    /^Take units in turn/ { says_in_turn = 1 }
    /^Serve both arms/ { says_both_arms = 1 }

    station && $2 in time {
      if ($2 in bench) refuse($2 " is on two cards")
      if ($1 in owner && owner[$1] != station) refuse("bench " $1 " is shared")
      if (machine[$2] != "" && $1 != stands_at[machine[$2]]) refuse($2 " is away from its machine")
      for (n = 1; n <= size; n++) {
        if (needs[$2] != "" && !index(skills[crew[n]], needs[$2])) refuse(crew[n] " cannot do " $2)
      }

      owner[$1] = station; bench[$2] = $1; row[$2] = FNR; work += time[$2]
      if (time[$2] > longest) longest = time[$2]
      if (column($1) < near) near = column($1)
      if (column($1) > far) far = column($1)
      if ($1 <= benches / 2) outward = 1; else homeward = 1
    }

    /^Work / {
      round = work + 2 * 80 * (far - near) + 2 * 120 * outward * homeward
      if (hundredths($2) != work || hundredths($9) != round) refuse("wrong times: " $0)
      if (says_in_turn != (size > 1)) refuse("station " station " is wrong about taking turns")
      if (says_both_arms != outward * homeward) refuse("station " station " is wrong about arms")
      if (longest <= (size - 1) * pace) refuse("station " station " is doubled up for nothing")
      own_pace = int((round + size - 1) / size)
      if (own_pace > slowest) slowest = own_pace
    }

    END {
      if (failed) exit 1
      for (task in time) {
        if (!(task in bench)) refuse(task " is on no card")
        total += time[task]
        for (n = split(after[task], firsts, ","); n > 0; n--) {
          first = firsts[n]
          if (bench[first] > bench[task] || (bench[first] == bench[task] && row[first] > row[task])) {
            refuse(task " comes before " first)
          }
        }
      }

      if (is_hard && !(crews_of[2] && crews_of[3])) refuse("no crew of two, or none of three")
      if (slowest != pace) refuse("the pace is " pace ", not " slowest)
      if (hundredths(output) != 10 * int(3600000 / pace)) refuse("wrong output: " output)
      if (pace > 1.05 * total / people) refuse("a pace of " pace " is over 5% from an even share")
    }
  ' line.txt cards.txt
}

# The last of these takes about 13 s, and the others 7 s. The limit leaves room for a slow machine.
try_line() {
  echo "$1 tasks, $2 people, hard: $3"
  make_line "$1" "$2" "$3" > line.txt
  timeout 120 "$PROGRAM" line.txt --absent w1,w2,w3 --save saved.txt > cards.txt
  check_cards "$2" "$3"
}

# Starts from the plan that was just saved, as if w3, who is absent, usually did what w50 does.
try_old_plan() {
  echo "from its plan, with w3 in place of w50"
  sed 's/\bw50\b/w3/' saved.txt > usual.txt
  timeout 120 "$PROGRAM" line.txt --absent w1,w2,w3 --from usual.txt > cards.txt
  check_cards "$1" "$2"
  grep -qx 'Changes: 1' cards.txt
  grep -q '^  w50: free -> bench' cards.txt
}

try_line 1000 100 0
try_line 1000 100 1
try_old_plan 100 1
try_line 10000 1000 0
grep -qx 'U-shaped line, 1,000 of 1,003 workers present' cards.txt
try_old_plan 1000 0
