#!/bin/sh
# Checks that the built program, $PROGRAM, wipes no file with a pipe that turns out to be empty.
set -eu

"$PROGRAM" sample --rows 50 > jan
"$PROGRAM" sample --rows 60 > feb
"$PROGRAM" compress jan -o jan.mpk --quiet
"$PROGRAM" compress feb -o feb.mpk --base jan.mpk --quiet
cp feb.mpk kept

# Usage: spares ARCHIVE, with an empty pipe for its input
spares() {
  code=0
  "$PROGRAM" compress /dev/stdin -o "$1" > report 2> error || code=$?
  cmp "$1" kept
  test $code -eq 2
  test ! -s report
  test "$(cat error)" = "mailpack: the list is empty, so $1 wasn't replaced"
}

# The first run is refused, for want of its base.
"$PROGRAM" decompress feb.mpk 2> /dev/null | spares feb.mpk
