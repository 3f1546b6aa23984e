#!/bin/sh
set -eu
# Grows sets of a realistic size with the built program, $PROGRAM.

. "$(dirname "$0")/helpers.sh"

# The default limits run out at 161 tags, and looser ones make room beside them.
"$PROGRAM" design --count 161 | sed 's/^S/mouse/' > full.tsv
"$PROGRAM" design --keep full.tsv --count 180 --min-gc 25 --max-gc 75 --max-letter 50 \
  --max-repeat 3 -o grown.tsv
sed -n 2,162p grown.tsv > first
tail -n +2 full.tsv | cmp - first

# Old and new samples alike get their reads, with the full promised damage.
"$PROGRAM" simulate grown.tsv --edits 2 --reads 100000 --tail 5 > reads.fastq
"$PROGRAM" sort grown.tsv reads.fastq > counts.tsv
check_counts reads.fastq counts.tsv
[ "$(awk 'NR > 1 && $3 > 0' counts.tsv | wc -l)" -eq 180 ] || die "there aren't 180 samples"

# Finding these takes several times as many words as may be refused in a row.
"$PROGRAM" design --count 147 --length 16 --edits 3 -o sparse.tsv
sed '$d' sparse.tsv | "$PROGRAM" design --keep /dev/stdin --count 147 | cmp - sparse.tsv
