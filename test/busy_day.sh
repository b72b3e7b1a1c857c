#!/bin/sh
# Runs a day far busier than any real one, with a new story and a refresh in every minute.
set -eu

awk -v per_minute="${STORIES_PER_MINUTE:-1}" 'BEGIN {
  split("uk uk england scotland wales ni uk", sections)
  split("politics business health world weather crime science culture sport", topics)
  for (minute = 0; minute < 1440; minute++) {
    time = sprintf("%02d:%02d", minute / 60, minute % 60)
    for (i = 0; i < per_minute; i++) {
      n++
      print time, "publish", "s" n, sections[n % 7 + 1], topics[n % 9 + 1], n % 5 + 1, "Story", n
    }
    print time, "readers", "s" (n * 7919 % 10007 % n + 1), (minute == 700 ? "4294967295" : minute * 97)
    if (minute % 11 == 0) print time, "breaking", "s" n
    if (minute % 17 == 0) print time, "pin", "s" n, "uk-" (minute % 6 + 1)
    if (minute % 17 == 9) print time, "withdraw", "s" (n - 9 * per_minute)
  }
}' > day

# Each run takes some 20 seconds, so they go side by side.
"$PROGRAM" day --overtake 0 > overtaking &
overtaking_run=$!
"$PROGRAM" day --max-age 20 > stale &
stale_run=$!
"$PROGRAM" day > out
wait $overtaking_run
wait $stale_run

test "$(grep -c '^[0-9][0-9]:[0-9][0-9]  ' out)" = 1440
grep -Eq '^ +stays cut short +[1-9][0-9]* +0$' out
grep -q 'overtaken by' overtaking
grep -Eq '^ +stays cut short +[1-9][0-9]* +0$' overtaking
grep -q 'too old, at' stale
grep -Eq '^ +stays cut short +[1-9][0-9]* +0$' stale
