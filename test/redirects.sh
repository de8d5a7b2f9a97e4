#!/bin/sh
# Checks that no redirection makes the built program, $PROGRAM, print into its own inputs.
set -eu
. "$(dirname "$0")/helpers.sh"

"$PROGRAM" sample --rows 50 > list
"$PROGRAM" compress list -o archive > /dev/null
touch input
ln -s input soft
ln input hard

# Usage: spares ORIGINAL ARGUMENTS_AND_REDIRECTIONS
spares() {
  cat "$1" > input
  exits_with 2 eval "\"\$PROGRAM\" $2" 2> error
  cmp -s input "$1" || fail "$2 changed its input"
  test ! -e out
}

for run in "list analyze" "list compress -o out" "archive decompress" "archive decompress -o out" \
  "archive decompress -o /dev/stdout"; do
  for operand in input ./soft hard "/dev/stdin < input"; do
    for redirection in ">> input" ">> soft" ">> hard" "1<> input"; do
      spares "${run%% *}" "${run#* } $operand $redirection"
      grep -q 'standard output is the same file as the input' error

      # The message itself would spoil the input here.
      spares "${run%% *}" "${run#* } $operand $redirection 2>&1"
    done
  done
done

# The same goes for a base, even one that isn't read.
"$PROGRAM" compress list -o repeat --base archive --quiet
for run in "analyze list" "compress list -o out --quiet" "decompress repeat" "decompress archive"; do
  for base in input ./soft hard "/dev/stdin < input"; do
    for redirection in ">> input" ">> soft" "1<> hard"; do
      spares archive "$run --base $base $redirection"
      grep -q 'standard output is the same file as the base' error
      spares archive "$run --base $base $redirection 2>&1"
    done

    spares archive "$run --base $base -m 1M 2>> input"
  done
done

for run in "compress list" "decompress repeat" "decompress archive"; do
  for name in input soft hard; do
    spares archive "$run --base input -o $name"
    grep -q 'same file as the base' error
  done
done

# And for one that's found in a folder, here by a second name.
mkdir store
ln input store/archive
for redirection in ">> input" ">> store/archive" "1<> soft"; do
  spares archive "decompress repeat --base store $redirection"
  grep -q 'standard output is the same file as the base' error
  spares archive "decompress repeat --base store $redirection 2>&1"
done

for name in input soft store/archive; do
  spares archive "decompress repeat --base store -o $name"
  grep -q 'same file as the base' error
done

# No message goes into it, even about a mistake that's noticed before the base is looked for.
for rest in "" "-o out" "-m 1M" "-o repeat" "-o store" ">> repeat"; do
  spares archive "decompress repeat --base store $rest 2>> input"
done

cat repeat | spares archive "decompress /dev/stdin --base store -m 1M 2>> input"

# Nor does one go into the input, or into a base that the run never gets as far as.
head -c 12 repeat > cut
mkdir links
ln -s ../input links/archive
spares repeat "decompress input 2>> input"
spares list "compress input -o out --base missing 2>> input"
spares archive "compress list -o out --base input --bogus 2>> input"
for rest in "repeat --base store --bogus" "cut --base store" "repeat --base links"; do
  spares archive "decompress $rest 2>> input"
done

# The folder's other files are written as usual, and so is one with the base's name if no base is
# needed. Only an archive would be spared there.
"$PROGRAM" decompress repeat --base store > store/list 2> store/log
cmp list store/list
spares archive "decompress --base store -m 1M archive 2>> input"
: > input
for run in "repeat 2>> store/log" "gone 2>> store/log" "archive 2>> input"; do
  exits_with 2 eval "\"\$PROGRAM\" decompress --base store -m 1M $run"
  tail -n 1 "${run##* }" | grep -aq 'has to be at least 32M'
  : > store/log
done

# A copy of the input is written as usual, and so is a device that is the input.
cp list twin
"$PROGRAM" analyze list >> twin
grep -q '^51 rows' twin
"$PROGRAM" analyze /dev/null > /dev/null
