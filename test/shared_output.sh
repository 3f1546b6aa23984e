#!/bin/sh
set -eu
# Ends an input in each allowed way, and sends its unassigned reads by each route. The built
# program, $PROGRAM, adds an LF only where the counts would otherwise go on from a read's last line.

. "$(dirname "$0")/helpers.sh"

"$PROGRAM" design --count 1 -o tags
ln -s /dev/stdout link
mkfifo pipe

# Takes the file that "got" has to equal, and the end of a command line.
check() {
  rm -rf got out
  eval "\"\$PROGRAM\" sort tags reads $split $2"
  wait
  cmp "$1" got || die "$last$ending $split $2"
}

check_routes() {
  "$PROGRAM" sort tags reads -u rest > counts
  { awk 1 rest; cat counts; } > both  # awk ends every line with one LF.

  for stream in /dev/stdout /dev/stderr /dev/fd/1 /dev/fd/2; do
    check both "-u $stream > got 2>&1"
  done
  for stream in /dev/stdout /dev/stderr /dev/fd/3 link; do
    check both "-u $stream 2>&1 3>&1 | cat > got"
  done
  check both "-u pipe > pipe & timeout 60 cat pipe > got"

  check rest "-u /dev/stderr 2> got > printed"
  check rest "-u pipe > printed & timeout 60 cat pipe > got"
  check rest "-u /dev/fd/3 3>&1 > printed | cat > got"
  check counts "-u /dev/stderr 2> printed > got"
}

unassigned='@a\nNNNN\n+\nIIII'
assigned='@b\nCGAATCGAGTAT\n+\nIIIIIIIIIIII'
for last in "$unassigned" "$assigned" "$unassigned\n$assigned" "$assigned\n$unassigned"; do
  for ending in '' '\n' '\r\n' '\n\n'; do
    printf "$last$ending" > reads
    for split in "" "--split out"; do check_routes; done
  done
done

# These are sorted in several buffers, of which the last has no unassigned read, or the only one.
"$PROGRAM" simulate tags --reads 10000 --edits 0 > many
split="" ending="" last=many
{ printf "$unassigned\n"; cat many; printf "$assigned"; } > reads
check_routes
{ cat many; printf "$unassigned"; } > reads
check_routes
printf "$unassigned" | cmp - rest

# A terminal has a second name. This needs util-linux's `script` to make one.
if script -V > /dev/null 2>&1; then
  script -qec '"$PROGRAM" sort tags reads -u /dev/tty' /dev/null | tr -d '\r' | cmp - both
  script -qec '"$PROGRAM" sort tags reads -u /dev/tty > got' /dev/null | tr -d '\r' | cmp - rest
fi < /dev/null
