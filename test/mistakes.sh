#!/bin/sh
# Checks which mistake is reported when a run has several.
set -eu
. "$(dirname "$0")/helpers.sh"
make_input
cat archive > input
head -c 12 repeat > cut
mkdir bare
ln -s loop loop
ln -s knot knot

# Usage: reports CODE PATTERN ARGUMENTS_AND_REDIRECTIONS
# An archive is opened sooner if the messages go to a file, which mustn't change the answer.
reports() {
  exits_with "$1" eval "\"\$PROGRAM\" $3" 2> error
  grep -q -e "$2" error || fail "$3 said: $(cat error)"
  piped=$(exits_with "$1" eval "\"\$PROGRAM\" $3" 2>&1)
  test "$piped" = "$(cat error)" || fail "$3 said through a pipe: $piped"
}

for command in compress decompress; do
  reports 3 '"knot"' "$command loop --base knot -m 1M -o out"
  reports 3 '"loop"' "$command loop --base input -m 1M -o out >> input"
  reports 2 'standard output .* input' "$command input --base hard -m 1M -o soft >> input"
  reports 2 'standard output .* base' "$command repeat --base input -m 1M -o repeat >> input"
  reports 2 32M "$command input --base hard -m 1M -o soft"
  reports 2 'out is .* input' "$command input --base hard -o soft"
  reports 2 'out is .* base' "$command gone --base input -o soft"
  reports 3 '"gone"' "$command gone --base lost -o out"
done

# The command line comes before the archive, and before the base that it leads to.
for files in "gone --base store" "cut --base store" "repeat --base bare" "repeat --base store"; do
  reports 2 32M "decompress $files -m 1M >> input"
  reports 3 '"loop"' "decompress $files -o loop >> input"
done

reports 1 incomplete "decompress cut --base store -o soft >> input"
reports 2 'standard output .* base' "decompress repeat --base store -o soft >> input"

# A mistake doesn't wait for an archive that has yet to come, unless its message could spoil a base.
mkfifo pipe
exits_with 2 timeout 60 "$PROGRAM" decompress pipe --base store -m 1M 2> /dev/null
exits_with 2 timeout 60 "$PROGRAM" decompress pipe --base archive -m 1M 2> error
