#!/bin/sh
set -eu
# Runs the built program, $PROGRAM, with each output sent to each of the command's other files.

. "$(dirname "$0")/helpers.sh"

"$PROGRAM" design -o tags
"$PROGRAM" simulate tags --reads 100 --error-rate 0.2 -o reads
"$PROGRAM" sort tags reads -u rest > counts
for file in tags reads rest; do
  ln $file $file.hard
  ln -s $file $file.soft
done

for link in "" .hard .soft; do
  for output in -o ">>" "1<>"; do
    check_refused input "design --keep tags --count 97 $output tags$link"
    check_refused input "simulate tags --reads 1 $output tags$link"
  done

  for sort in "sort tags reads" "sort tags < reads" "sort tags <> reads"; do
    for output in -u ">>" "1<>"; do
      check_refused input "$sort $output tags$link"
      check_refused input "$sort $output reads$link"
    done

    check_refused "can't hold both" "$sort -u rest$link >> rest"
  done

  for output in -u ">>" "1<>"; do
    check_refused input "sort tags rest --mates reads --split out $output reads$link"
  done
done

# A script may have read the first record itself.
{
  for _ in 1 2 3 4; do read -r _; done
  check_refused input "sort tags -u reads"
} < reads

# Streams can be shared, since nothing in them is replaced.
for stream in /dev/stdout /dev/stderr /dev/fd/1 /dev/fd/2; do
  "$PROGRAM" sort tags reads -u $stream > both 2>&1
  cat rest counts | cmp - both
done

"$PROGRAM" sort tags -u /dev/null < /dev/null > /dev/null
