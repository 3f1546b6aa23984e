#!/bin/bash
set -eu
# The built program, $PROGRAM, designs a large set within a few times what it takes to read it back.
# This goes by the processor's time, since other scripts run meanwhile.

TIMEFORMAT=%U

seconds_for() { { time "$PROGRAM" "$@" > printed; } 2>&1; }

check_design() {
  taken=$(seconds_for design "$@" -o tags)
  reading=$(seconds_for sort tags /dev/null)
  echo "design $* took $taken s, and reading it took $reading s"
  awk "BEGIN { exit !($taken <= 10 * $reading + 5) }"
}

check_design --count 60000 --length 20 --edits 1
