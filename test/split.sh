#!/bin/sh
set -eu
# Runs the built program, $PROGRAM, with --split, for what a simulated machine can't show.

. "$(dirname "$0")/helpers.sh"

ulimit -n 1024
umask 022

# A mate is its read three times over, so that the two inputs' buffers end in different places.
"$PROGRAM" design --count 10000 --length 20 -o tags
"$PROGRAM" simulate tags --reads 200000 --edits 0 --tail 30 > reads
awk '{ print NR % 2 ? $0 : $0 $0 $0 }' reads > mates
"$PROGRAM" sort tags reads > counts

# Takes an input and a cut, and sums its records in the order of the samples in their headers.
sum_by_sample() {
  awk -v cut="$2" '{ print NR % 2 ? $0 : substr($0, cut + 1) }' "$1" | paste - - - - |
    LC_ALL=C sort -s -k 2,2 | tr '\t' '\n' | cksum
}
expected=$(sum_by_sample reads 20; sum_by_sample mates 0)

check_folder() {
  cmp printed counts
  [ "$(ls -A out | wc -l)" -eq 20004 ] || die "the number of files is wrong"
  [ "$(cat out/*_R1.fastq | cksum; cat out/*_R2.fastq | cksum)" = "$expected" ] ||
    die "the records are wrong"
  awk -F '[ =]' 'FNR % 4 == 1 && index(FILENAME, "out/" $3 "_") != 1 { exit 1 }' out/* ||
    die "a record is in another sample's file"
  [ "$(ls -ld out out/S00001_R2.fastq | cut -c 1-10 | tr -d '\n')" = drwxr-xr-x-rw-r--r-- ] ||
    die "the permissions aren't the usual ones"
  rm -r out
}

"$PROGRAM" sort tags reads --mates mates --split out > printed
check_folder

# One writer fills both pipes, and gives each far more at a time than a pipe holds.
mkfifo reads.pipe mates.pipe
timeout 100 awk '{ print > "mates.pipe" }
  NR % 40000 == 0 { for (i = 0; i < 40000; i++) { getline line < "reads"; print line > "reads.pipe" } }
' mates &
timeout 100 "$PROGRAM" sort tags reads.pipe --mates mates.pipe --split out > printed
wait
check_folder

echo old > rest
ln -s out link

for place in link link/ rest/ reads.pipe; do
  check_refused exists "sort tags reads --split $place"
done

for file in link '"$PWD/out/x"'; do
  check_refused "can't go in" "sort tags reads --split out -u $file"
done

# These faults come after much has gone to the disk.
check_last_pair_fails() { check_refused "mate 200000:" "sort tags $1 --split out -u rest"; }
sed '799997s/@/@x/' mates | check_last_pair_fails "reads --mates /dev/stdin"
sed '$d' mates | check_last_pair_fails "reads --mates /dev/stdin"
head -n 799996 reads | check_last_pair_fails "--mates mates"

# The pipe stays open, so the run is killed before it can finish.
before=$(snapshot)
"$PROGRAM" sort tags reads.pipe --split out > printed &
{ timeout 100 cat mates; kill -9 $!; } > reads.pipe
wait
[ "$(snapshot)" = "$before" ] || die "a kill: something was written"
