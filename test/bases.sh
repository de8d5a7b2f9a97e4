#!/bin/sh
# Checks which files serve as a base and which are refused, on lists of several blocks.
set -eu
. "$(dirname "$0")/helpers.sh"

"$PROGRAM" sample --rows 40000 | python3 "$(dirname "$0")/repeat_jobs.py" 2500 > /dev/null
"$PROGRAM" compress runs-jan.csv -o jan.mpk -m 32M --quiet
"$PROGRAM" compress runs-feb.csv -o runs.mpk -m 32M --base jan.mpk --quiet

# Any archive of the base's list serves, and gives the same archive, however the list arrives.
mkdir small large
"$PROGRAM" compress runs-jan.csv -o small/jan.mpk -m 32M --quiet
"$PROGRAM" compress runs-jan.csv -o large/jan.mpk -m 64M --quiet --no-header
"$PROGRAM" compress runs-feb.csv -o first.mpk -m 64M --base small/jan.mpk --quiet
cat runs-feb.csv |
  STET_CORES=1 "$PROGRAM" compress /dev/stdin -o second.mpk -m 64M --base large/jan.mpk --quiet
cmp first.mpk second.mpk
mv large/jan.mpk renamed
cat runs.mpk | "$PROGRAM" decompress /dev/stdin --base renamed | cmp - runs-feb.csv
cat runs.mpk | "$PROGRAM" decompress /dev/stdin --base small | cmp - runs-feb.csv

# A base is found in a folder even if its name isn't UTF-8.
latin=$(printf 'small/j\344n.mpk')
cp jan.mpk "$latin"
"$PROGRAM" compress runs-feb.csv -o latin.mpk --base "$latin" --quiet
"$PROGRAM" decompress latin.mpk --base small | cmp - runs-feb.csv

# The message says which of the two needs more memory.
is_refused 1 'the base needs --memory 64M' decompress runs.mpk --base renamed -m 32M
is_refused 1 'the archive needs --memory 64M' decompress first.mpk --base small/jan.mpk -m 32M

# Nothing is printed even if it's only the base's last block that's wrong.
sed '$s/,/;/' runs-jan.csv > near.csv
"$PROGRAM" compress near.csv -o near.mpk -m 32M --quiet
is_refused 1 "isn't the archive's base" decompress runs.mpk --base near.mpk
head -c -1 small/jan.mpk > cut.mpk
is_refused 1 'the base is incomplete' decompress runs.mpk --base cut.mpk

# A base has to be a regular file.
mkfifo pipe
mkdir -p piped nested/jan.mpk
mkfifo piped/jan.mpk
for base in pipe /dev/null piped nested; do
  is_refused 2 'regular file' decompress runs.mpk --base $base
done

# A base that's replaced during a run leaves no archive that would need the old one.
mkdir saved
"$PROGRAM" compress /dev/stdin -o saved/feb.mpk --base small/jan.mpk < pipe 2> error &
{
  while test -z "$(ls -A saved)"; do kill -0 $!; sleep 0.05; done
  mv near.mpk small/jan.mpk
  cat runs-feb.csv
} > pipe
exits_with 3 wait $!
test -z "$(ls -A saved)"
