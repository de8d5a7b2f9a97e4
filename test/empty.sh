#!/bin/sh
# Checks that no file is wiped by a pipe that turns out to be empty.
set -eu
. "$(dirname "$0")/helpers.sh"

"$PROGRAM" sample --rows 50 > jan
"$PROGRAM" sample --rows 60 > feb
"$PROGRAM" compress jan -o jan.mpk --quiet
"$PROGRAM" compress feb -o feb.mpk --base jan.mpk --quiet
cp feb.mpk kept

# Usage: keeps ARCHIVE, with an empty pipe for its input
keeps() {
  is_refused 2 empty compress /dev/stdin -o "$1"
  test "$(cat error)" = "mailpack: the list is empty, so $1 wasn't replaced"
  cmp "$1" kept
}

# The first run is refused, for want of its base.
"$PROGRAM" decompress feb.mpk 2> /dev/null | keeps feb.mpk

# An archive that another run saves meanwhile is spared too. The hidden file shows that this run has
# begun to save.
mkdir later
{
  for _ in $(seq 1200); do test -z "$(ls -A later)" || break; sleep 0.05; done
  "$PROGRAM" compress feb -o later/feb.mpk --base jan.mpk --quiet
} | keeps later/feb.mpk
test "$(ls -A later)" = feb.mpk

# A stream isn't replaced, so it may be given an empty list, whatever file it goes to.
"$PROGRAM" compress /dev/null -o empty.mpk --quiet
ln -s /dev/stdout stream
cp jan log
for out in "" "-o /dev/null" "-o /dev/stdout" "-o /dev/stderr" "-o stream"; do
  "$PROGRAM" decompress empty.mpk $out >> log 2>&1
  cmp log jan
done
