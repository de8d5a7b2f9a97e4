#!/bin/sh
# Checks how many rows are matched in repeat jobs of their real size, and how small those get.
# Usage: repeat.sh [JOBS], where JOBS is a pattern for those to try at the default memory.
set -eu
. "$(dirname "$0")/helpers.sh"
repeat_jobs=$(realpath "$(dirname "$0")/repeat_jobs.py")

# Usage: try_jobs ROWS REACH MEMORY JOBS
try_jobs() {
  "$PROGRAM" sample --rows "$1" | python3 "$repeat_jobs" "$2" | grep -E "$4" > jobs
  while read -r job shared; do
    "$PROGRAM" compress "$job-jan.csv" -o jan.mpk -m "$3" --quiet
    "$PROGRAM" compress "$job-feb.csv" -o "$job.mpk" -m "$3" --base jan.mpk > report
    "$PROGRAM" decompress "$job.mpk" -m "$3" --base jan.mpk | cmp - "$job-feb.csv"

    # It finds the rows that the lists share, and takes few others for a namesake or a neighbor.
    others=$(($(wc -l < "$job-feb.csv") - shared))
    matched=$(sed -n '2s/ rows matched in jan.mpk$//p' report | tr -d ,)
    echo "$job at $3: $matched of $shared rows matched, in $(size "$job.mpk") bytes"
    test $((25 * (matched - shared))) -le $others
    test $((1000 * (shared - matched))) -le "$shared"
  done < jobs
}

# These are the reaches that README.md gives. In the job "runs", a seventh of that is 5,000 rows.
try_jobs 300000 35000 256M "${1:-plain|runs}"
for job in plain runs; do
  "$PROGRAM" compress $job-feb.csv -o alone.mpk --quiet
  test $((4 * $(size $job.mpk))) -lt "$(size alone.mpk)"
done

try_jobs 40000 2500 32M .
