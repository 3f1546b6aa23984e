#!/bin/sh
set -eu
# The built program, $PROGRAM, picks its way of sorting by the kinds of its files. This checks that
# several megabytes of reads give the same output by each route in and out.

"$PROGRAM" design -o tags
"$PROGRAM" simulate tags --reads 30000 --error-rate 0.2 -o reads
"$PROGRAM" sort tags reads -u rest > counts
[ "$(awk 'NR > 1 { n += $3 } END { print n }' counts)" = 30000 ]
"$PROGRAM" sort tags reads --split samples | cmp - counts

mkfifo reads.pipe rest.pipe
ln -s saved link

sort_from() {
  case $1 in
    file) "$PROGRAM" sort tags reads -u "$2" $split ;;
    redirection) "$PROGRAM" sort tags -u "$2" $split < reads ;;
    pipe) cat reads | "$PROGRAM" sort tags -u "$2" $split ;;
    named_pipe)
      timeout 60 cp reads reads.pipe &
      "$PROGRAM" sort tags reads.pipe -u "$2" $split
      ;;
  esac
}

check_route() {
  echo "from $1 to $2 $split"
  echo old > saved
  chmod 600 saved
  if [ "$2" = rest.pipe ]; then timeout 60 cp rest.pipe saved & fi
  sort_from "$1" "$2" > printed
  wait
  cmp printed counts
  cmp saved rest

  # A link stays a link, and a private file stays private.
  [ -L link ]
  [ "$(ls -l saved | cut -c 1-10)" = -rw------- ]

  if [ -n "$split" ]; then
    diff -r out samples
    rm -r out
  fi
}

for split in "" "--split out"; do
  for source in file redirection pipe named_pipe; do
    for out in saved link rest.pipe; do check_route $source $out; done
  done

  # This is a link too, but to a pipe with no name.
  sort_from file /dev/fd/3 3>&1 > printed | cmp - rest
done
