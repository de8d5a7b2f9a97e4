#!/bin/sh
# Sends each kind of run's standard error to each kind of file, to check that the built program,
# $PROGRAM, spares its inputs and all archives, and logs to any other file.
set -eu

mkdir given given/store given/broken
cd given
"$PROGRAM" sample --rows 20 > list
"$PROGRAM" compress list -o store/base --quiet
"$PROGRAM" compress list -o repeat --base store/base --quiet
head -c 12 repeat > cut
printf 'MLDC\011' > newer
printf '\377\376a\0' > utf16
echo 'no archive' > broken/base
echo 'an earlier line' > log
printf MLD > short
: > empty
ln -s loop loop
cd ..

archives="store/base repeat cut newer"
others="list utf16 broken/base log short empty"

# Usage: try ARGUMENTS [THE FILES THAT THEY GIVE AS THE INPUT AND THE BASE]
try() {
  # This is how the run goes when its messages can do no harm.
  rm -rf usual
  cp -a given usual
  usual_code=0
  (cd usual && "$PROGRAM" $1) > usual_output 2> message || usual_code=$?

  for file in $archives $others; do
    rm -rf seen wanted
    cp -a given seen
    code=0
    (cd seen && "$PROGRAM" $1 2>> $file) > output || code=$?
    case " $archives ${2:-} " in
      *" $file "*) test $code -eq 2 && test ! -s output && cp -a given wanted ;;
      *) test $code -eq $usual_code && cmp output usual_output && cp -a usual wanted &&
        cat message >> wanted/$file ;;
    esac && diff -r --no-dereference wanted seen || { echo "$1 2>> $file gave $code"; exit 1; }
  done
}

# Runs that would succeed.
try "compress list -o out --base store/base" list
try "analyze utf16" utf16
try "decompress repeat --base store"
try "decompress store/base --base log" log
try "sample --rows 1"
try "--help"

# Runs that would be refused, at each stage.
try ""
try "compress list -o out --bogus"
try "compress list -o out -m 1M" list
try "analyze list --base missing" list
try "compress list -o list" list
try "compress empty -o repeat" empty
try "decompress list" list
try "decompress cut --base store"
try "decompress repeat --base broken" broken/base
try "decompress repeat --base broken -m 1M" broken/base

# That one name can't be looked up is no reason to spoil the other.
for command in "compress -o out" analyze decompress; do
  try "$command list --base loop" list
  try "$command loop --base list" list
done
