#!/bin/sh
# Runs the built program on far more tasks than a meter has, and on the largest numbers.
set -e

# A thousand tasks at 70% load, with periods that span four orders of magnitude.
awk 'BEGIN {
  for (i = 0; i < 1000; i++) {
    period = 1000000 * 10 ^ ((i * 377 % 1000) / 250)
    printf "t%d %.0f %.0f %.0f %d\n", i, period, period, period * 0.0007, 64 + i * 91 % 2000
  }
}' > many
"$PROGRAM" many > out

# Each task's simulated response is the analysis's, and the stack is as deep as the chain's frames.
awk '
  /^t[0-9]/ && NF == 7 { tasks++; if ($5 != $6 || $5 > $7) wrong++ }
  /^t[0-9]/ && NF == 3 { links++; frames += $2 }
  /^Stack requirement:/ { requirement = $3 }
  /^Deepest simulated stack:/ { deepest = $4 }
  END { exit !(tasks == 1000 && !wrong && links > 1 && frames == requirement && deepest == frames) }
' out || { echo "the report for many tasks is wrong"; exit 1; }

# The same tasks under two handlers on every level, which take another 2% of the processor.
awk 'BEGIN {
  for (i = 0; i < 512; i++) {
    period = 1000000 * 10 ^ ((i * 377 % 512) / 256)
    printf "h%d %.0f %.0f 200 %d irq=%d\n", i, period, period, 1 + i * 91 % 200, i % 256
  }
}' | cat - many > handlers
"$PROGRAM" handlers --runs 3 --max-jobs 5000 > out

awk '
  /^h[0-9]/ && NF == 6 { handlers++; if ($4 != $5 || $4 > $6) wrong++ }
  /^t[0-9]/ && NF == 7 { tasks++; if ($3 > 999 || $6 > $5 || $5 > $7) wrong++ }
  /^h[0-9]/ && NF == 3 { levels++ }
  /^[ht][0-9]/ && NF == 3 { frames += $2 }
  /^Stack requirement:/ { requirement = $3 }
  /^Deepest simulated stack:/ { deepest = $4 }
  END {
    is_complete = handlers == 512 && tasks == 1000 && levels == 256
    exit !(is_complete && !wrong && frames == requirement && deepest == frames)
  }
' out || { echo "the report for many handlers is wrong"; exit 1; }

# With a margin, they get the grown list's settings, if empty frames make its preemptions free.
awk '{ $5 = 0; print }' handlers > listed
awk '{ $4 = sprintf("%.0f", int(($4 * 110 + 99) / 100)); print }' listed > grown
"$PROGRAM" listed --margin 10 --runs 0 --max-jobs 1 > out
"$PROGRAM" grown --runs 0 --max-jobs 1 > preferred
settings_in() { awk '/^t[0-9]/ && NF == 7 { print $1, $2, $3 }' "$1"; }
grep -qx 'Costs can grow by 10%: yes' out
[ "$(settings_in out)" = "$(settings_in preferred)" ] ||
  { echo "the settings for a margin aren't the grown list's"; exit 1; }

cat > extremes <<'END'
fast 2 2 1 4294967295
slow 1000000000000000 1000000000000000 500000000000000 4294967295
END
"$PROGRAM" extremes --runs 3 > out
grep -q '^slow  *0  *0  *0  *1000000000000000 ' out
grep -qx 'Stack requirement: 8589934590 bytes' out
grep -qx 'Deepest simulated stack: 8589934590 bytes' out
grep -qx 'Runs that were too long to finish (see --max-jobs): 4' out
