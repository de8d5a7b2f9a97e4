#!/bin/sh
# Packs and restores a million addresses, and lists that are odd or that come through pipes.
set -eu
. "$(dirname "$0")/helpers.sh"

for order in walk shuffled; do
  "$PROGRAM" sample --rows 1000000 --order $order > list.csv
  "$PROGRAM" compress list.csv -o $order.mpk > report
  "$PROGRAM" decompress $order.mpk | cmp - list.csv
  grep -Eq '^title +forename +values' report
  grep -Eq '^number +(street|postcode) +steps' report
done

test "$(size walk.mpk)" -lt 2200000
test "$(size shuffled.mpk)" -lt 5700000

# Carriage returns between the rows do as well as line feeds.
"$PROGRAM" sample --rows 20000 | tr '\n' '\r' > mac.csv
"$PROGRAM" compress mac.csv -o mac.mpk > report
"$PROGRAM" decompress mac.mpk | cmp - mac.csv
grep -q '^20,001 rows' report
test "$(size mac.mpk)" -lt 46000

# So do tabs between addresses that have commas in them.
"$PROGRAM" sample --rows 20000 | awk -F, '
  NR == 1 { print "name\taddress\tpostcode"; next }
  { print $1" "$2" "$3"\t"$4" "$5", "$6", "$7"\t"$8 }' > tabs.txt
"$PROGRAM" compress tabs.txt -o tabs.mpk --quiet
"$PROGRAM" decompress tabs.mpk | cmp - tabs.txt
test "$(size tabs.mpk)" -lt 52000

# The archive doesn't depend on the cores, or on how the list arrives.
head -n 100000 list.csv > part.csv
"$PROGRAM" compress part.csv -o file.mpk -m 32M > /dev/null
cat part.csv | STET_CORES=1 "$PROGRAM" compress /dev/stdin -o pipe.mpk -m 32M > /dev/null
cmp file.mpk pipe.mpk
cat pipe.mpk | "$PROGRAM" decompress /dev/stdin -m 32M | cmp - part.csv

# A carriage return isn't taken to be lone because a pipe pauses after it, at just 64 KiB.
{ head -c 65535 /dev/zero; printf '\r'; sleep 0.5; printf '\na\rb\rc\r'; } |
  "$PROGRAM" analyze /dev/stdin | grep -q '^3 rows'

# A UTF-16 list of several blocks is warned of once, even if its first byte comes by itself.
{ printf '\376'; sleep 0.2; printf '\377'; cat part.csv; } |
  "$PROGRAM" analyze /dev/stdin -m 32M > /dev/null 2> error
test "$(grep -c UTF-16 error)" -eq 1

# A file that isn't a list comes back too, even with a row that's longer than a block.
{ cat walk.mpk; head -c 3000000 /dev/zero; } > other
"$PROGRAM" compress other -o other.mpk -m 32M > /dev/null
"$PROGRAM" decompress other.mpk | cmp - other
