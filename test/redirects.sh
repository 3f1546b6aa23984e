#!/bin/sh
set -eu
# Runs the built program, $PROGRAM, with its standard output sent to one of its other files.

die() { echo "$1"; exit 1; }

"$PROGRAM" design -o tags
"$PROGRAM" simulate tags --reads 100 --error-rate 0.2 -o reads
if "$PROGRAM" sort tags reads -u rest > rest; then die "the counts were lost"; fi
if "$PROGRAM" sort tags reads >> reads; then die "the counts were added to the reads"; fi
