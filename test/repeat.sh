#!/bin/sh
# Tries the built program, $PROGRAM, on repeat jobs of their real size, in an empty folder.
# Usage: repeat.sh [JOBS], where JOBS is a pattern for those to try at the default memory.
set -eu
. "$(dirname "$0")/helpers.sh"
repeat_jobs=$(realpath "$(dirname "$0")/repeat_jobs.py")

# Usage: try_jobs ROWS REACH MEMORY JOBS
try_jobs() {
  "$PROGRAM" sample --rows "$1" | python3 "$repeat_jobs" "$2" | grep -E "$4" > jobs
  while read -r job shared; do
    "$PROGRAM" compress "$job-jan.csv" -o jan.mpk -m "$3" --quiet
    "$PROGRAM" compress "$job-feb.csv" -o "$job.mpk" -m "$3" --base jan.mpk > report
    "$PROGRAM" decompress "$job.mpk" -m "$3" --base jan.mpk | cmp - "$job-feb.csv"

    # It finds the rows that the lists share, and takes few others for a namesake or a neighbor.
    others=$(($(wc -l < "$job-feb.csv") - shared))
    matched=$(sed -n '2s/ rows matched in jan.mpk$//p' report | tr -d ,)
    echo "$job at $3: $matched of $shared rows matched, in $(size "$job.mpk") bytes"
    test $((25 * (matched - shared))) -le $others
    test $((1000 * (shared - matched))) -le "$shared"
  done < jobs
}

# These are the reaches that README.md gives. In the job "runs", a seventh of that is 5,000 rows.
try_jobs 300000 35000 256M "${1:-plain|runs}"
for job in plain runs; do
  "$PROGRAM" compress $job-feb.csv -o alone.mpk --quiet
  test $((4 * $(size $job.mpk))) -lt "$(size alone.mpk)"
done

try_jobs 40000 2500 32M .

# Any archive of the base's list serves, and gives the same archive, however the list arrives.
mkdir small large
"$PROGRAM" compress runs-jan.csv -o small/jan.mpk -m 32M --quiet
"$PROGRAM" compress runs-jan.csv -o large/jan.mpk -m 64M --quiet --no-header
"$PROGRAM" compress runs-feb.csv -o first.mpk -m 64M --base small/jan.mpk --quiet
cat runs-feb.csv |
  STET_CORES=1 "$PROGRAM" compress /dev/stdin -o second.mpk -m 64M --base large/jan.mpk --quiet
cmp first.mpk second.mpk
mv large/jan.mpk renamed
cat runs.mpk | "$PROGRAM" decompress /dev/stdin --base renamed | cmp - runs-feb.csv
cat runs.mpk | "$PROGRAM" decompress /dev/stdin --base small | cmp - runs-feb.csv

is_refused 1 'the base needs --memory 64M' decompress runs.mpk --base renamed -m 32M
is_refused 1 'the archive needs --memory 64M' decompress first.mpk --base small/jan.mpk -m 32M

# Nothing is printed even if it's only the base's last block that's wrong.
sed '$s/,/;/' runs-jan.csv > near.csv
"$PROGRAM" compress near.csv -o near.mpk -m 32M --quiet
is_refused 1 "isn't the archive's base" decompress runs.mpk --base near.mpk
head -c -1 small/jan.mpk > cut.mpk
is_refused 1 'the base is incomplete' decompress runs.mpk --base cut.mpk

mkfifo pipe
mkdir -p piped nested/jan.mpk
mkfifo piped/jan.mpk
for base in pipe /dev/null piped nested; do
  is_refused 2 'regular file' decompress runs.mpk --base $base
done

# A base that's replaced during a run leaves no archive that would need the old one.
mkdir saved
"$PROGRAM" compress /dev/stdin -o saved/feb.mpk --base small/jan.mpk < pipe 2> error &
{
  while test -z "$(ls -A saved)"; do kill -0 $!; sleep 0.05; done
  mv near.mpk small/jan.mpk
  cat runs-feb.csv
} > pipe
exits_with 3 wait $!
test -z "$(ls -A saved)"
