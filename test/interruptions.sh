#!/bin/sh
# Checks what's left of the output when a run can't finish.
set -eu
. "$(dirname "$0")/helpers.sh"

"$PROGRAM" sample --rows 1000000 --order shuffled > list.csv
head -n 100000 list.csv > part.csv
"$PROGRAM" compress part.csv -o file.mpk -m 32M --quiet

# Damage in a late block leaves no part of the list behind.
head -c $(($(size file.mpk) - 1)) file.mpk > cut.mpk
is_refused 1 incomplete decompress cut.mpk -o back.csv
test ! -e back.csv

# Printed, it gives only whole rows from the start of the list.
exits_with 1 "$PROGRAM" decompress cut.mpk > start.csv 2> error
test -s start.csv
head -n "$(wc -l < start.csv)" part.csv | cmp - start.csv

# A report that's lost doesn't cost the archive.
exits_with 3 "$PROGRAM" compress part.csv -o kept.mpk -m 32M > /dev/full 2> error
cmp kept.mpk file.mpk

# A run that's told to stop leaves no part of its output, even under a hidden name.
mkdir stopped
"$PROGRAM" compress list.csv -o stopped/list.mpk -m 32M > /dev/null &
while test -z "$(ls -A stopped)"; do kill -0 $!; sleep 0.05; done
kill $!
exits_with 143 wait $!
test -z "$(ls -A stopped)"
