#!/bin/sh
# Plans lines like the second review's drawn one, which have a jig at each bench.
set -eu

# Takes the benches, the people and the shape. Each bench brings ten tasks, of which about three
# need its jig. The numbers are drawn here, since awk's own differ from one computer to another.
make_line() {
  awk -v benches="$1" -v people="$2" -v shape="$3" '
    function below(n) { state = state * 16807 % 2147483647; return int(state / 64) % n }
    BEGIN {
      state = 20270109
      print "[line]\nshape|" shape "\nbenches|" benches "\nwalk|0.5\ncross|1\n[tasks]"
      for (t = 0; t < 10 * benches; t++) {
        after = ""
        for (n = t > 5 ? below(3) : 0; n > 0; n--) after = after ",T" (t - 1 - below(6))
        time = (100 + below(801)) / 100
        print "T" t "||" time "|" after "||" (below(10) < 3 ? "Jig" (int(t / 10) + 1) : "")
      }
      print "[equipment]"
      for (n = 1; n <= benches; n++) print "Jig" n "|" n
      print "[workers]"
      for (n = 1; n <= people; n++) print "W" n "|"
    }' > line.txt
}

# Each takes about 5 s, or 10 s on a U. The limit leaves room for a slow machine.
try_line() {
  echo "$1 benches, $2 people, $3"
  make_line "$@"
  timeout 60 "$PROGRAM" line.txt > cards.txt || { echo "no plan within a minute"; exit 1; }
}

try_line 100 100 straight
try_line 100 100 u
try_line 100 3 straight
