#!/bin/sh
set -eu
# The built program, $PROGRAM, designs 200,000 three-edit tags in seconds, and they're the ones that
# comparing every pair gives. It needs the machine to itself.

design() { timeout 30 "$PROGRAM" design --count 200000 --length 31 --edits 3 "$@"; }

expected="4024468926 8000067"
[ "$(design | cksum)" = "$expected" ]
[ "$(design | head -n 100000 | design --keep /dev/stdin | cksum)" = "$expected" ]
