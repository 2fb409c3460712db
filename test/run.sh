#!/bin/sh
# Tests the output and exit codes of the built program, $PROGRAM. It runs in an empty folder.
set -eu

# Runs a command, saves what it prints in the files out and err, and checks its exit code.
expect_exit() {
  expected_code=$1
  shift
  code=0
  "$@" > out 2> err || code=$?
  if [ "$code" != "$expected_code" ]; then
    echo "$*: expected exit code $expected_code, but got $code: $(cat err)"
    exit 1
  fi
}

expect_text() {
  grep -qF -- "$2" "$1" || { echo "expected '$2' in $1, but got: $(cat "$1")"; exit 1; }
}

charger=$(dirname "$0")/../examples/charger.txt

expect_exit 0 "$PROGRAM" "$charger"
expect_text out 'Output: 184.6 units an hour'

# The example in README.md.
expect_exit 0 "$PROGRAM" "$charger" --absent hung,lan,tuan
expect_text out 'Absent: Hùng, Lan, Tuấn'
expect_text out 'Output: 175.6 units an hour'
expect_text out 'No faster plan exists.'

expect_exit 1 "$PROGRAM" "$charger" --absent Dũng,Khoa
expect_text err 'T08 (Wave solder), which needs wave (absent: Dũng, Khoa)'

expect_exit 2 "$PROGRAM" missing
expect_text err 'no such file or folder'

# Cards that couldn't be written aren't passed off as a success.
expect_exit 3 sh -c '"$0" "$1" > /dev/full' "$PROGRAM" "$charger"
expect_text err 'the output is incomplete'

# Then the old plan is kept. Nor is a folder, a device or a pipe replaced, or waited for.
echo '[plan]' > usual.txt
expect_exit 3 sh -c '"$0" "$1" --save usual.txt > /dev/full' "$PROGRAM" "$charger"
expect_text err "so the plan wasn't saved"
echo '[plan]' | cmp - usual.txt
mkfifo pipe
for target in . /dev/full pipe nowhere/usual.txt; do
  expect_exit 3 timeout 60 "$PROGRAM" "$charger" --save "$target"
  expect_text err "the plan wasn't saved"
done

# The reason is the true one, however a folder is named.
mkdir plans
ln -s plans link
for target in . .. / plans plans/ plans/. link "$PWD"; do
  expect_exit 3 "$PROGRAM" "$charger" --save "$target"
  expect_text err "it's a folder"
  expect_text out 'Output: 184.6 units an hour'
done

expect_exit 3 "$PROGRAM" "$charger" --save /dev/full
expect_text err 'a pipe, a socket or a device'

expect_exit 0 "$PROGRAM" "$charger" --save usual.txt
expect_text usual.txt '5 | Chi, Hùng | T09, T10'

# A warning is the last thing on the screen, and changes nothing even if it can't be written.
{ cat "$charger"; echo 'Vy | soldr'; echo 'Vỹ |'; } > slips.txt
echo 'balance: warning: Vy is marked absent, but not Vỹ' > warnings
echo 'balance: warning: no task needs "soldr" (Vy)' >> warnings
expect_exit 0 "$PROGRAM" slips.txt -a vy
cmp err warnings
mv out cards
expect_exit 0 sh -c '"$0" slips.txt -a vy 2>&1' "$PROGRAM"
cat cards warnings | cmp - out
expect_exit 0 sh -c '"$0" slips.txt -a vy 2> /dev/full' "$PROGRAM"
cmp cards out

expect_exit 3 sh -c '"$0" slips.txt -a vy > /dev/full' "$PROGRAM"
tail -n +2 err | cmp - warnings

# However many slips there are, none is left out.
awk 'BEGIN {
  print "[line]\nshape|straight\nbenches|1\nwalk|1\n[tasks]\nt||1|||\n[workers]"
  for (n = 1; n <= 2000; n++) {
    print "Thanh " n "|s" n "\nThành " n "|"
    print "balance: warning: Thanh " n " is marked absent, but not Thành " n > "warnings"
    skills = skills ", \"s" n "\" (Thanh " n ")"
  }
  print "balance: warning: no task needs" substr(skills, 2) > "warnings"
}' > slips.txt
expect_exit 0 "$PROGRAM" slips.txt -a "$(seq -s , -f 'thanh %g' 2000)"
cmp err warnings

expect_exit 0 "$PROGRAM" --help
expect_text out usage
