#!/bin/sh
set -eu
# Grows sets of a realistic size with the built program, $PROGRAM.

die() { echo "$1"; exit 1; }

# The default limits run out at 161 tags, and looser ones make room beside them.
"$PROGRAM" design --count 161 | sed 's/^S/mouse/' > full.tsv
"$PROGRAM" design --keep full.tsv --count 180 --min-gc 25 --max-gc 75 --max-letter 50 \
  --max-repeat 3 -o grown.tsv
sed -n 2,162p grown.tsv > first
tail -n +2 full.tsv | cmp - first

# Old and new samples alike get their reads, with the full promised damage.
"$PROGRAM" simulate grown.tsv --edits 2 --reads 100000 --tail 5 > reads.fastq
awk -F '[ =]' 'NR % 4 == 1 { n[$3]++ } END { for (s in n) print s, n[s] }' reads.fastq |
  sort > expected
[ "$(wc -l < expected)" -eq 180 ] || die "there aren't 180 samples"
"$PROGRAM" sort grown.tsv reads.fastq | awk 'NR > 1 && $3 > 0 { print $1, $3 }' | sort |
  diff expected -

# Finding these takes several times as many words as may be refused in a row.
"$PROGRAM" design --count 147 --length 16 --edits 3 -o sparse.tsv
sed '$d' sparse.tsv | "$PROGRAM" design --keep /dev/stdin --count 147 | cmp - sparse.tsv
