# What the scripts in this folder share. Each runs the built program, $PROGRAM, in an empty folder.

die() { echo "$1"; exit 1; }

# How many seconds `attempt` allows, where 0 is no limit. A run that takes longer ends with 124.
time_limit=0

# Takes the program's arguments as one string, which may have redirections. It sets $status, and
# leaves the output in the files "printed" and "err".
attempt() {
  status=0
  eval "timeout $time_limit \"\$PROGRAM\" $1" > printed 2> err || status=$?
}

# Lists the folder's names, and a checksum of each regular file but "err".
snapshot() {
  ls -A
  for entry in *; do
    if [ -f "$entry" ] && [ "$entry" != err ]; then cksum "$entry"; fi
  done
}

# Takes a part of the message, and a string for `attempt`. The program has to exit with 1, print
# nothing else and change no file.
check_refused() {
  : > printed 2> err
  before=$(snapshot)
  attempt "$2"
  [ $status = 1 ] && grep -q "$1" err || die "$2: exit code $status, $(cat err)"
  [ "$(snapshot)" = "$before" ] || die "$2: something was written"
}

# Takes some simulated reads and their counts, which have to be the truth that's in the headers.
check_counts() {
  awk -F '[ =]' 'NR % 4 == 1 { n[$3]++ } END { for (s in n) print s, n[s] }' "$1" | sort > expected
  awk 'NR > 1 && $3 > 0 { print $1, $3 }' "$2" | sort | diff expected -
}
