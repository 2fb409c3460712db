#!/bin/sh
# Plans lines like the second review's, which have a jig at each bench.
set -eu

# Takes the least output in tenths of a unit, and then the options. A search takes up to about 5 s,
# or 10 s on a U. The limit leaves room for a slow machine.
expect_output() {
  least=$1
  shift
  timeout 60 "$PROGRAM" line.txt "$@" > cards.txt || { echo "no plan within a minute"; exit 1; }
  output=$(sed -n 's/^Output: \([0-9]*\)\.\([0-9]\) .*/\1\2/p' cards.txt)
  [ "$output" -ge "$least" ] || { echo "$output tenths of a unit, and not $least"; exit 1; }
}

# Each jig has three tasks in no order, and there are two more that can be done anywhere.
for benches in 9 12 20 10; do
  echo "$benches jigs"
  printf '[line]\nshape|straight\nbenches|%s\nwalk|0.5\n' $benches > line.txt
  echo '[plan]' > usual.txt
  for b in $(seq $benches); do
    printf '[equipment]\nJig%s|%s\n[workers]\nW%s|\n[tasks]\n' $b $b $b
    for t in A B C; do echo "$t$b||5|||Jig$b"; done
    for t in D E; do echo "$t$b||5|||"; done
    echo "$b|W$b|A$b,B$b,C$b,D$b,E$b" >> usual.txt
  done >> line.txt
  expect_output 1440
done

expect_output 1161 --from usual.txt --absent W4

# Takes the benches, the people and the shape. Each bench brings ten tasks, of which about three
# need its jig. The numbers are drawn here, since awk's own differ from one computer to another.
make_line() {
  awk -v benches="$1" -v people="$2" -v shape="$3" '
    function below(n) { state = state * 16807 % 2147483647; return int(state / 64) % n }
    BEGIN {
      state = 20270109
      print "[line]\nshape|" shape "\nbenches|" benches "\nwalk|0.5\ncross|1\n[tasks]"
      for (t = 0; t < 10 * benches; t++) {
        after = ""
        for (n = t > 5 ? below(3) : 0; n > 0; n--) after = after ",T" (t - 1 - below(6))
        time = (100 + below(801)) / 100
        print "T" t "||" time "|" after "||" (below(10) < 3 ? "Jig" (int(t / 10) + 1) : "")
      }
      print "[equipment]"
      for (n = 1; n <= benches; n++) print "Jig" n "|" n
      print "[workers]"
      for (n = 1; n <= people; n++) print "W" n "|"
    }' > line.txt
}

# It has to match the plan in which all tasks stay at their own benches, which the people share out.
try_line() {
  echo "$1 benches, $2 people, $3"
  make_line "$@"
  expect_output "$(awk -F '|' -v benches="$1" -v people="$2" '
    /^T/ {
      task = substr($1, 2)
      station = int(int(task / 10) * people / benches)
      if (task % 10 == 0 && station in round) round[station] += 2 * 50
      round[station] += int($3 * 100 + 0.5)
    }

    END {
      for (station in round) if (round[station] > pace) pace = round[station]
      print int(3600000 / pace)
    }' line.txt)"
}

try_line 15 15 straight
try_line 100 100 straight
try_line 100 100 u
try_line 100 3 straight
