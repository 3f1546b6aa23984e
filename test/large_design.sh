#!/bin/bash
set -eu
# The built program, $PROGRAM, designs a large set within a few times what it takes to read it back.
# This goes by the processor's time, since other scripts run meanwhile.

. "$(dirname "$0")/helpers.sh"

TIMEFORMAT=%U

seconds_for() { { time "$PROGRAM" "$@" > printed; } 2>&1; }

check_speed() {
  echo "$1 took $taken s, and reading it took $reading s"
  awk "BEGIN { exit !($taken <= 10 * $reading + 5) }"
}

# Takes a count, a length, the edits, and the checksum of the set that comparing every pair gives.
check_design() {
  taken=$(seconds_for design --count "$1" --length "$2" --edits "$3" -o tags)
  reading=$(seconds_for sort tags /dev/null)
  check_speed "$*: a new set"
  [ "$(cksum < tags | cut -d ' ' -f 1)" = "$4" ] || die "the tags have changed"

  head -n $(($1 / 2)) tags > half
  for seed in 2 1; do
    taken=$(seconds_for design --keep half --count "$1" --seed $seed -o grown)
    check_speed "$*: growing it with seed $seed"
  done
  cmp grown tags
}

check_design 60000 20 1 3721165111
check_design 200000 20 0 3111941298
check_design 200000 20 1 875260998
check_design 200000 24 2 450514830
check_design 50000 31 3 2642979842
