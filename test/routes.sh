#!/bin/sh
set -eu
# The built program, $PROGRAM, picks its way of sorting by the kinds of its files. This checks that
# several megabytes of reads give the same output by each route in and out.

"$PROGRAM" design -o tags
"$PROGRAM" simulate tags --reads 30000 --error-rate 0.2 -o reads
"$PROGRAM" sort tags reads -u rest > counts
[ "$(awk 'NR > 1 { n += $3 } END { print n }' counts)" = 30000 ]

mkfifo reads.pipe rest.pipe
ln -s saved link

sort_from() {
  case $1 in
    file) "$PROGRAM" sort tags reads -u "$2" ;;
    redirection) "$PROGRAM" sort tags -u "$2" < reads ;;
    pipe) cat reads | "$PROGRAM" sort tags -u "$2" ;;
    named_pipe)
      timeout 60 cp reads reads.pipe &
      "$PROGRAM" sort tags reads.pipe -u "$2"
      ;;
  esac
}

for source in file redirection pipe named_pipe; do
  for out in saved link rest.pipe; do
    echo "from $source to $out"
    echo old > saved
    chmod 600 saved
    if [ $out = rest.pipe ]; then timeout 60 cp rest.pipe saved & fi
    sort_from $source $out > printed
    wait
    cmp printed counts
    cmp saved rest

    # A link stays a link, and a private file stays private.
    [ -L link ]
    [ "$(ls -l saved | cut -c 1-10)" = -rw------- ]
  done
done
