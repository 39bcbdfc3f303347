#!/bin/sh
# Runs the built program on far more than a day's notices.
set -eu
. "$(dirname "$0")/helpers.sh"

printf 'closure: clsd\nhazard: crane\nadvisory: not clsd\ncancel: cancels\n' > phrases

# Runs the program on the first day below, however it's wrapped, and checks its warnings.
run_on_many() {
  expect_exit 1 "$PROGRAM" -p phrases "$@"
  [ "$(grep -c '' err)" = 50000 ]
  [ "$(grep -c ' at X[0-9]* cancels A[0-9]* at X' err)" = 50000 ]
}

# 200,000 notices at 500 airfields. Of every four, the last cancels the first, at another airfield.
awk 'BEGIN {
  for (i = 0; i < 200000; i++) {
    body = i % 4 == 3 ? "cancels A" (i - 3) : i % 4 == 2 ? "crane erected" : "RWY 09/27 CLSD"
    print "A" i, "X" (i % 500), "2027-01-07T06:00Z PERM", body
  }
}' > many
run_on_many many
for class in CLOSURE HAZARD ADVISORY; do
  [ "$(grep -c "^  $class " out)" = 50000 ] || { echo "expected 50000 of $class"; exit 1; }
done

# 100,000 stops of 30,000 flights on that day. The first 500 touch all their airfield's notices, and
# the rest end a minute too early for any.
awk 'BEGIN {
  for (i = 0; i < 100000; i++) {
    end = i < 500 ? "06:00Z" : "05:59Z"
    print "F" (i % 30000), "X" (i % 500), "alternate 2027-01-07T05:00Z 2027-01-07T" end
  }
}' > stops
run_on_many --flights stops many
[ "$(grep -c '^Flight ' out)" = 30000 ]
[ "$(grep -c ' alternate, ' out)" = 100000 ]
for start in CLOSURE HAZARD ADVISORY Removed '  by'; do
  [ "$(grep -c "^  $start " out)" = 50000 ] || { echo "expected 50000 of $start"; exit 1; }
done

# One body with 200,000 overlaps, whose only hazard is its last word.
awk 'BEGIN {
  printf "A1 XALD 2027-01-07T06:00Z PERM"
  for (i = 0; i < 200000; i++) printf " not clsd"
  print " crane"
}' > long
"$PROGRAM" -p phrases long > out
grep -q '^  HAZARD ' out

# One list of 200,000 closures, which a last notice begins and ends with the given words.
printf 'cancelled: cancelled\n' >> phrases
list_between() {
  awk -v first="$1" -v last="$2" 'BEGIN {
    for (i = 0; i < 200000; i++) print "A" i, "XALD 2027-01-07T06:00Z PERM RWY CLSD"
    printf "B1 XALD 2027-01-07T06:00Z PERM %s A0", first
    for (i = 1; i < 200000; i++) printf ", A%d", i
    print "", last
  }' > list
}

list_between cancels .
"$PROGRAM" -p phrases list > out
[ "$(grep -c '^  ' out)" = 1 ]

list_between done, cancelled
"$PROGRAM" -p phrases list > out
[ "$(grep -c '^  ' out)" = 1 ]

# The same list, from a notice at another airfield that starts after --at.
sed '$s/XALD 2027-01-07T06:00Z/XBRK 2027-01-07T18:00Z/' list > early
expect_exit 1 "$PROGRAM" -p phrases --at 2027-01-07T12:00Z early
[ "$(cat out)" = 'No active notices.' ]
[ "$(grep -c "but isn't valid until 2027-01-07T18:00Z$" err)" = 200000 ]
[ "$(grep -c 'B1 at XBRK cancels A[0-9]* at XALD$' err)" = 200000 ]

# The list isn't set off, so all but its first notice stay, and each is reported.
list_between cancels remain
expect_exit 1 "$PROGRAM" -p phrases list
[ "$(grep -c '^  CLOSURE ' out)" = 199999 ]
[ "$(grep -c 'which was not cancelled$' err)" = 199999 ]

# 200,000 notices in pairs that have lost the line break between them, and no last one either.
awk '{ printf "%s%s", (NR > 1 && NR % 2 == 1 ? "\n" : ""), $0 }' many > damaged
expect_exit 1 "$PROGRAM" -p phrases damaged
[ "$(grep -c 'may have another notice inside its body$' err)" = 100000 ]
[ "$(sed -n 100001p err)" = 'notices: A199998 may be cut off, since no line break ends it' ]

# Runs the program on a file, and checks how many of its lines are refused for a reason.
expect_refused() {
  expect_exit 2 "$PROGRAM" -p phrases "$1"
  [ ! -s out ]
  [ "$(grep -c "$3" err)" = "$2" ]
}

# The first day with all but its first notice indented, and then with its second 4,096 bytes zeroed.
sed '2,$s/^/ /' many > indented
expect_refused indented 199999 'an indented line looks like a new notice$'
{ head -c 4096 many; head -c 4096 /dev/zero; tail -c +8193 many; } > zeroed
expect_refused zeroed 1 'the line holds a NUL, so the file may be damaged$'

# The first day again, with each body's later words on lines of their own.
awk '{ print $1, $2, $3, $4, $5; for (i = 6; i <= NF; i++) print "\t" $i }' many > wrapped
run_on_many many
mv out expected
run_on_many wrapped
cmp expected out

# One body of 400,001 lines, with a break inside each phrase.
awk '{ print $1, $2, $3, $4, $5; for (i = 6; i <= NF; i++) print "  " $i }' long > wrapped
"$PROGRAM" -p phrases long > expected
"$PROGRAM" -p phrases wrapped > out
cmp expected out
