#!/bin/sh
set -eu
# A mistake in a large tag file is found by the built program, $PROGRAM, in well under a second.
# Comparing every pair of these tags would take minutes.

. "$(dirname "$0")/helpers.sh"
time_limit=20

awk 'BEGIN {
  print "# length=12 edits=0 min-gc=0 max-gc=100 max-letter=100 max-repeat=12"
  for (n = 1; n <= 300000; n++) {
    word = n * 40503
    tag = ""
    for (at = 0; at < 12; at++) {
      tag = tag substr("ACGT", word % 4 + 1, 1)
      word = int(word / 4)
    }
    print "S" n, tag
  }
}' > large.tsv

# Takes a tag to add, and what's wrong with it.
check_mistake() {
  { cat large.tsv; echo "extra $1"; } > mistaken.tsv
  check_refused "$2" "sort mistaken.tsv /dev/null"
  echo "sliptag: mistaken.tsv: line 300002: the tag of extra $2" | diff - err
}

check_mistake ACGT "has the wrong length"
check_mistake "$(sed -n 's/^S1 //p' large.tsv)" "is too near to that of S1"

# The tables of damaged forms can't name this many samples, but each still gets its read.
awk 'NR > 1 { print "@" $1 "\n" $2 "\n+\n" $2 }' large.tsv | "$PROGRAM" sort large.tsv > counts.tsv
[ "$(grep -c '^S.*	1$' counts.tsv)" = 300000 ]

# The set is grown as quickly, even under other rules, and with the next 300,000 names taken.
awk 'NR == 1 { print; next } { print "s" NR + 299999 "\t" $2 }' large.tsv > kept.tsv
timeout 20 "$PROGRAM" design --keep kept.tsv --count 300050 --max-repeat 13 -o grown.tsv
head -n 300001 grown.tsv | sed '1s/=13$/=12/' | cmp - kept.tsv
[ "$(tail -n 1 grown.tsv | cut -f 1)" = S600050 ]
