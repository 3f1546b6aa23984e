#!/bin/sh
set -eu
# Gives the built program, $PROGRAM, its reads and mates by every pair of routes. They're refused
# exactly when both routes lead to one file.

. "$(dirname "$0")/helpers.sh"
time_limit=20

"$PROGRAM" design --count 2 -o tags
"$PROGRAM" simulate tags --reads 20 --error-rate 0.3 -o one
"$PROGRAM" sort tags one > counts
cp one two
for file in one two; do
  ln $file $file.hard
  ln -s $file $file.soft
done
ln -s . here
mkfifo pipe

# These take the end of a command line. Unless that redirects it, standard input is a pipe of reads.
check_one_file() {
  cat one | check_refused "mates are the same file" "sort tags --split out -u rest $1"
}

check_two_files() {
  cat one | {
    attempt "sort tags --split out -u rest $1"
    [ $status = 0 ] && cmp printed counts || die "$1: exit code $status, $(cat err)"
  }
  rm -r out rest
}

for reads in one here/one one.hard one.soft "< one" "<> one" "/dev/stdin < one" "/dev/fd/3 3< one"
do
  for route in % ./% here/% %.hard %.soft "/dev/fd/4 4< %"; do
    check_one_file "$reads --mates $(echo "$route" | sed s/%/one/)"
    check_two_files "$reads --mates $(echo "$route" | sed s/%/two/)"
  done
done

for reads in "" one /dev/stdin; do check_one_file "$reads --mates /dev/stdin < one"; done
check_two_files "one --mates /dev/stdin < two"

# A pipe is a file too.
for reads in "" /dev/stdin "/dev/fd/3 3<&0"; do
  check_one_file "$reads --mates /dev/stdin"
  check_two_files "$reads --mates one"
  cat one | check_two_files "$reads --mates /dev/fd/4" 4<&0
done

for reads in pipe here/pipe "<> pipe"; do check_one_file "$reads --mates pipe"; done
