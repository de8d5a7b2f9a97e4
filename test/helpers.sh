# What the scripts here share. Each begins in an empty folder, with the built program in $PROGRAM.

# A check's own complaint mustn't follow the redirections that it's trying.
exec 9>&2
fail() { echo "$*" >&9; exit 1; }

size() { wc -c < "$1"; }

# Usage: exits_with CODE COMMAND...
exits_with() {
  local wanted="$1" code=0
  shift
  "$@" || code=$?
  test $code -eq "$wanted" || fail "$* exited with $code, and not $wanted"
}

# Usage: is_refused CODE PATTERN ARGUMENTS...
# The program has to print nothing, and to give one message, which is left in the file `error`.
is_refused() {
  local code="$1" pattern="$2"
  shift 2
  exits_with "$code" "$PROGRAM" "$@" > printed 2> error
  test ! -s printed || fail "$* printed something"
  test "$(wc -l < error)" -eq 1 && grep -q -e "$pattern" error || fail "$* said: $(cat error)"
}

# Makes the file `input` for `spares`, with the other names `soft`, `hard` and `store/archive`. Also
# makes a `list`, its `archive`, and a `repeat` that needs that.
make_input() {
  "$PROGRAM" sample --rows 50 > list
  "$PROGRAM" compress list -o archive --quiet
  "$PROGRAM" compress list -o repeat --base archive --quiet
  touch input
  mkdir store
  ln -s input soft
  ln input hard
  ln input store/archive
}

# Usage: spares ORIGINAL ARGUMENTS_AND_REDIRECTIONS
# With a copy of the original in `input`, the run has to exit with 2, and to leave that alone.
spares() {
  cat "$1" > input
  exits_with 2 eval "\"\$PROGRAM\" $2" 2> error
  cmp -s input "$1" || fail "$2 changed its input"
  test ! -e out || fail "$2 saved its output"
}
