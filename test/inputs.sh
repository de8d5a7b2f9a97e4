#!/bin/sh
# Checks that neither -o nor standard output can change the input or the base, under any name.
# Standard error is tried in messages.sh.
set -eu
. "$(dirname "$0")/helpers.sh"
make_input

for run in "list analyze" "list compress -o out" "archive decompress" "archive decompress -o out" \
  "archive decompress -o /dev/stdout"; do
  for operand in input ./soft hard "/dev/stdin < input"; do
    for redirection in ">> input" ">> soft" ">> hard" "1<> input"; do
      spares "${run%% *}" "${run#* } $operand $redirection"
      grep -q 'standard output is the same file as the input' error
    done
  done
done

for command in compress decompress; do
  for name in soft hard; do
    spares archive "$command input -o $name"
    grep -q 'same file as the input' error
  done
done

# The same goes for a base, even one that isn't read.
for run in "analyze list" "compress list -o out --quiet" "decompress repeat" \
  "decompress archive"; do
  for base in input ./soft hard "/dev/stdin < input"; do
    for redirection in ">> input" ">> soft" "1<> hard"; do
      spares archive "$run --base $base $redirection"
      grep -q 'standard output is the same file as the base' error
    done
  done
done

for run in "compress list" "decompress repeat" "decompress archive"; do
  for name in input soft hard; do
    spares archive "$run --base input -o $name"
    grep -q 'same file as the base' error
  done
done

# And for one that's found in a folder, here by a second name.
for redirection in ">> input" ">> store/archive" "1<> soft"; do
  spares archive "decompress repeat --base store $redirection"
  grep -q 'standard output is the same file as the base' error
done

for name in input soft store/archive; do
  spares archive "decompress repeat --base store -o $name"
  grep -q 'same file as the base' error
done

# A copy of the input is written as usual, and so is a device that is the input.
cp list twin
"$PROGRAM" analyze list >> twin
grep -q '^51 rows' twin
"$PROGRAM" analyze /dev/null > /dev/null
