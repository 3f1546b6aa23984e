#!/bin/sh
set -eu
# Gives the built program, $PROGRAM, its reads and mates by every pair of routes. They're refused
# exactly when both routes lead to one file.

die() { echo "$1"; exit 1; }

"$PROGRAM" design --count 2 -o tags
"$PROGRAM" simulate tags --reads 20 --error-rate 0.3 -o one
"$PROGRAM" sort tags one > counts
cp one two
for file in one two; do
  ln $file $file.hard
  ln -s $file $file.soft
done
ln -s . here
mkfifo pipe
touch printed err
before=$(ls -A)

# Takes the end of a command line. Unless that redirects it, standard input is a pipe of reads.
try_split() {
  status=0
  cat one | eval "timeout 20 \"\$PROGRAM\" sort tags --split out -u rest $1" > printed 2> err ||
    status=$?
}

check_refused() {
  try_split "$1"
  [ $status = 1 ] && grep -q "mates are the same file" err || die "$1: $status, $(cat err)"
  [ ! -s printed ] && [ "$(ls -A)" = "$before" ] || die "$1: something was written"
}

check_accepted() {
  try_split "$1"
  [ $status = 0 ] && cmp printed counts || die "$1: $status, $(cat err)"
  rm -r out rest
}

for reads in one here/one one.hard one.soft "< one" "<> one" "/dev/stdin < one" "/dev/fd/3 3< one"
do
  for route in % ./% here/% %.hard %.soft "/dev/fd/4 4< %"; do
    check_refused "$reads --mates $(echo "$route" | sed s/%/one/)"
    check_accepted "$reads --mates $(echo "$route" | sed s/%/two/)"
  done
done

for reads in "" one /dev/stdin; do check_refused "$reads --mates /dev/stdin < one"; done
check_accepted "one --mates /dev/stdin < two"

# A pipe is a file too.
for reads in "" /dev/stdin "/dev/fd/3 3<&0"; do
  check_refused "$reads --mates /dev/stdin"
  check_accepted "$reads --mates one"
  cat one | check_accepted "$reads --mates /dev/fd/4" 4<&0
done

for reads in pipe here/pipe "<> pipe"; do check_refused "$reads --mates pipe"; done
