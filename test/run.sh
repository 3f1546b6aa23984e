#!/bin/sh
set -eu
# Runs the built program, $PROGRAM, at a realistic size.

"$PROGRAM" design -o tags.tsv
[ "$(grep -cE '^S[0-9]{2}	[ACGT]{12}$' tags.tsv)" = 96 ]
