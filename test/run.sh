#!/bin/sh
set -eu
# Runs the built program, $PROGRAM, at a realistic size, and checks its counts against the truth
# that's in the reads' headers.

. "$(dirname "$0")/helpers.sh"

# Takes a tag file, its promised edits, a number of reads and the size of their tails.
check_promise() {
  "$PROGRAM" simulate "$1" --edits "$2" --reads "$3" --tail "$4" > reads.fastq
  [ "$(wc -l < reads.fastq)" -eq $((4 * $3)) ] || die "$1: the number of reads is wrong"
  "$PROGRAM" sort "$1" reads.fastq -u rest.fastq > counts.tsv
  check_counts reads.fastq counts.tsv
  [ ! -s rest.fastq ] || die "$1: reads within the promise were unassigned"
}

"$PROGRAM" design -o tags.tsv
[ "$(grep -cE '^S[0-9]{2}	[ACGT]{12}$' tags.tsv)" = 96 ] || die "there aren't 96 tags"
if tail -n +2 tags.tsv | cut -f 2 | grep '\(..*\)\1\1'; then die "a tag has a long repeat"; fi
check_promise tags.tsv 2 2000000 10
check_promise tags.tsv 2 100000 0

# These sets have many tags, many edits, and damaged tags that are too long for a head.
"$PROGRAM" design --count 10000 --length 20 -o many.tsv
check_promise many.tsv 2 200000 10
"$PROGRAM" design --length 18 --edits 3 -o deep.tsv
check_promise deep.tsv 3 200000 10
"$PROGRAM" design --count 1000 --length 31 --edits 5 -o long.tsv
check_promise long.tsv 5 100000 10

# This promises more edits than a band holds, so many of its reads need the third stage.
"$PROGRAM" design --count 20 --length 31 --edits 7 -o deepest.tsv
check_promise deepest.tsv 7 100000 10

# With heavy damage, through a pipe, every read is still in one row of the counts.
"$PROGRAM" simulate tags.tsv --reads 300000 --error-rate 0.25 | tee reads.fastq |
  "$PROGRAM" sort tags.tsv --rescue 1 -u rest.fastq > counts.tsv
[ "$(awk 'NR > 1 { n += $3 } END { print n }' counts.tsv)" = 300000 ] || die "the total is wrong"
grep -q '^ambiguous	-	[1-9]' counts.tsv || die "no read was ambiguous"

# A file is read in sections, and gives what the pipe gave, on any number of cores.
for cores in 1 3 16; do
  STET_CORES=$cores "$PROGRAM" sort tags.tsv reads.fastq --rescue 1 -u same.fastq | cmp - counts.tsv
  cmp same.fastq rest.fastq
done

# The unassigned reads are the ones that were counted so, unchanged and in order.
"$PROGRAM" sort tags.tsv rest.fastq --rescue 1 | awk 'NR > 1 && $3 > 0' > again.tsv
tail -n 2 counts.tsv | diff - again.tsv
awk 'NR == FNR { if (FNR % 4 == 1) rest[$0]; next } FNR % 4 == 1 { show = $0 in rest } show' \
  rest.fastq reads.fastq | cmp - rest.fastq

if "$PROGRAM" sort tags.tsv -u reads.fastq < reads.fastq 2> err; then die "an input was replaced"; fi
grep -q "is an input" err
if "$PROGRAM" sort tags.tsv reads.fastq -u reads.fastq/ 2> err; then die "a slash was ignored"; fi
grep -q "is invalid" err
