#!/bin/sh
set -eu
# Times `sort` on whole sequencing runs, and prints the middle time of three, the peak memory, and a
# checksum of all that it wrote. The runs take 12 GB in FOLDER, where they're kept for next time.
[ $# -eq 2 ] || { echo "usage: bench/load.sh PROGRAM FOLDER"; exit 2; }
program=$(realpath "$1")
mkdir -p "$2"
cd "$2"

# Takes the tags' count, length and edits, and a number of reads. Of every 100 reads, about one gets
# an N in its tag, and five have their tag replaced by their own last letters, which are random.
make_run() {
  [ ! -e "$1.fastq" ] || return 0
  "$program" design --count "$1" --length "$2" --edits "$3" -o "$1.tsv"
  "$program" simulate "$1.tsv" --reads "$4" --error-rate 0.05 --tail 100 | awk -v size="$2" '
    BEGIN { srand(1) }
    NR % 4 == 2 && (chance = rand()) < 0.06 {
      at = int(rand() * size)
      if (chance < 0.01) $0 = substr($0, 1, at) "N" substr($0, at + 2)
      else $0 = substr($0, length($0) - 31) substr($0, 33)
    }
    { print }' > unfinished
  mv unfinished "$1.fastq"
}

# Takes the tags' count, and how many edits to rescue.
time_sort() {
  rm -f times
  for _ in 1 2 3; do
    rm -f rest.fastq
    sync
    /usr/bin/time -a -o times -f '%e s, %M KB' \
      "$program" sort "$1.tsv" "$1.fastq" --rescue "$2" -u rest.fastq > counts.tsv
  done
  echo "$1 tags, rescue $2: $(sort -n times | sed -n 2p), $(cat counts.tsv rest.fastq | cksum)"
}

make_run 96 12 2 20000000
make_run 1536 16 2 10000000
make_run 384 18 3 10000000
make_run 10000 20 2 5000000

time_sort 96 0
time_sort 96 1
time_sort 1536 0
time_sort 384 0
time_sort 10000 0
