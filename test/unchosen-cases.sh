#!/bin/sh
# A call's time doesn't grow with the cases that it didn't choose. One that visited all of 500 would
# take tens of times as long as with 2. Timing is noisy, so this compares the best of five runs.
set -eu

work=$(mktemp -d)
trap 'rm -rf "$work"' EXIT
stet build bench/choices.stet -o "$work/bench"
for _ in 1 2 3 4 5; do "$work/bench"; done > "$work/times"

awk '
  /^With/ { cases = $2; row = 0; next }
  /the (first|last)/ {
    time = $(NF - 1); gsub(",", "", time); row += 1
    if (!((cases, row) in best) || time + 0 < best[cases, row]) best[cases, row] = time + 0
  }
  END {
    for (row = 1; row <= 3; row++) {
      print best[2, row] " ns with 2 cases, and " best[500, row] " ns with 500"
      if (!(best[500, row] > 0 && best[500, row] < 4 * best[2, row])) exit 1
    }
  }
' "$work/times"
