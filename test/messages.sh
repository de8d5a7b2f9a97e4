#!/bin/sh
# Checks that standard error spares the inputs and all archives, and may be any other file.
set -eu
. "$(dirname "$0")/helpers.sh"

# First, each kind of run's messages are sent to each kind of file.
mkdir given given/store given/broken
cd given
"$PROGRAM" sample --rows 20 > list
"$PROGRAM" compress list -o store/base --quiet
"$PROGRAM" compress list -o repeat --base store/base --quiet
head -c 12 repeat > cut
printf 'MLDC\011' > newer
printf '\377\376a\0' > utf16
echo 'no archive' > broken/base
echo 'an earlier line' > log
printf MLD > short
: > empty
ln -s loop loop
cd ..

archives="store/base repeat cut newer"
others="list utf16 broken/base log short empty"

# Usage: try ARGUMENTS [THE FILES THAT THEY GIVE AS THE INPUT AND THE BASE]
try() {
  # This is how the run goes when its messages can do no harm.
  rm -rf usual
  cp -a given usual
  usual_code=0
  (cd usual && "$PROGRAM" $1) > usual_output 2> message || usual_code=$?

  for file in $archives $others; do
    rm -rf seen wanted
    cp -a given seen
    code=0
    (cd seen && "$PROGRAM" $1 2>> $file) > output || code=$?
    case " $archives ${2:-} " in
      *" $file "*) test $code -eq 2 && test ! -s output && cp -a given wanted ;;
      *) test $code -eq $usual_code && cmp output usual_output && cp -a usual wanted &&
        cat message >> wanted/$file ;;
    esac && diff -r --no-dereference wanted seen || fail "$1 2>> $file gave $code"
  done
}

# Runs that would succeed.
try "compress list -o out --base store/base" list
try "analyze utf16" utf16
try "decompress repeat --base store"
try "decompress store/base --base log" log
try "sample --rows 1"
try "--help"

# Runs that would be refused, at each stage.
try ""
try "compress list -o out --bogus"
try "compress list -o out -m 1M" list
try "analyze list --base missing" list
try "compress list -o list" list
try "compress empty -o repeat" empty
try "decompress list" list
try "decompress cut --base store"
try "decompress repeat --base broken" broken/base
try "decompress repeat --base broken -m 1M" broken/base

# That one name can't be looked up is no reason to spoil the other.
for command in "compress -o out" analyze decompress; do
  try "$command list --base loop" list
  try "$command loop --base list" list
done

# From here on, the file that has to be spared is `input`, which has several names.
make_input

# If standard output is refused, the message mustn't follow it into the input or the base.
for run in "list analyze" "list compress -o out" "archive decompress" "archive decompress -o out" \
  "archive decompress -o /dev/stdout"; do
  for operand in input ./soft hard "/dev/stdin < input"; do
    for redirection in ">> input" ">> soft" ">> hard" "1<> input"; do
      spares "${run%% *}" "${run#* } $operand $redirection 2>&1"
    done
  done
done

for run in "analyze list" "compress list -o out --quiet" "decompress repeat" \
  "decompress archive"; do
  for base in input ./soft hard "/dev/stdin < input"; do
    for rest in ">> input 2>&1" ">> soft 2>&1" "1<> hard 2>&1" "-m 1M 2>> input"; do
      spares archive "$run --base $base $rest"
    done
  done
done

for redirection in ">> input" ">> store/archive" "1<> soft"; do
  spares archive "decompress repeat --base store $redirection 2>&1"
done

# No message goes into a folder's base, even about a mistake in the command line. That holds if the
# file there is no archive, and so can only be known by the name that was recorded.
for base in archive list; do
  for rest in "" "-o out" "-m 1M" "-o repeat" "-o store" "-o given/loop" ">> repeat"; do
    spares $base "decompress repeat --base store $rest 2>> input"
  done

  cat repeat | spares $base "decompress /dev/stdin --base store -m 1M 2>> input"
done

# Nor does one go into the input, or into a base that the run never gets as far as.
mkdir links
ln -s ../input links/archive
spares repeat "decompress input 2>> input"
spares list "compress input -o out --base missing 2>> input"
spares archive "compress list -o out --base input --bogus 2>> input"
for rest in "repeat --base store --bogus" "given/cut --base store" "repeat --base links"; do
  spares archive "decompress $rest 2>> input"
done

# The folder's other files are written as usual, and so is one with the base's name if no base is
# needed. Only an archive would be spared there.
"$PROGRAM" decompress repeat --base store > store/list 2> store/log
cmp list store/list
spares archive "decompress --base store -m 1M archive 2>> input"
: > input
for run in "repeat 2>> store/log" "gone 2>> store/log" "archive 2>> input"; do
  exits_with 2 eval "\"\$PROGRAM\" decompress --base store -m 1M $run"
  tail -n 1 "${run##* }" | grep -aq 'has to be at least 32M'
  : > store/log
done
