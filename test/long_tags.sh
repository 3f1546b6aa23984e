#!/bin/bash
set -eu
# The built program, $PROGRAM, sorts by long tags within a few times what 24 letters take. This goes
# by the processor's time, since other scripts run meanwhile.

TIMEFORMAT=%U

for length in 24 28 30 31; do
  "$PROGRAM" design --count 10000 --length $length -o tags$length
  "$PROGRAM" simulate tags$length --reads 500000 --error-rate 0.05 --tail 10 > reads$length
done

# Takes a length and a rescue.
seconds_to_sort() { { time "$PROGRAM" sort "tags$1" "reads$1" --rescue "$2" > counts; } 2>&1; }

check_speed() {
  usual=$(seconds_to_sort 24 "$2")
  taken=$(seconds_to_sort "$1" "$2")
  echo "$1 letters with --rescue $2 took $taken s, and 24 took $usual s"
  awk "BEGIN { exit !($taken <= 5 * $usual + 0.2) }"
}

check_speed 30 1
check_speed 31 0
check_speed 28 3
check_speed 31 4
