#!/bin/sh
# Runs the built program on far more than a day's notices.
set -eu

printf 'closure: clsd\nhazard: crane\nadvisory: not clsd\ncancel: cancels\n' > phrases

# 200,000 notices at 500 airfields. Of every four, the last cancels the first.
awk 'BEGIN {
  for (i = 0; i < 200000; i++) {
    body = i % 4 == 3 ? "cancels A" (i - 3) : i % 4 == 2 ? "crane erected" : "RWY 09/27 CLSD"
    print "A" i, "X" (i % 500), "2027-01-07T06:00Z PERM", body
  }
}' > many
"$PROGRAM" -p phrases many > out
for class in CLOSURE HAZARD ADVISORY; do
  [ "$(grep -c "^  $class " out)" = 50000 ] || { echo "expected 50000 of $class"; exit 1; }
done

# One body with 200,000 overlaps, whose only hazard is its last word.
awk 'BEGIN {
  printf "A1 XALD 2027-01-07T06:00Z PERM"
  for (i = 0; i < 200000; i++) printf " not clsd"
  print " crane"
}' > long
"$PROGRAM" -p phrases long > out
grep -q '^  HAZARD ' out
