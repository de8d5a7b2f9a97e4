# What the scripts here share. Each begins in an empty folder, with the built program in $PROGRAM.

# A check's own complaint mustn't follow the redirections that it's trying.
exec 9>&2
fail() { echo "$*" >&9; exit 1; }

size() { wc -c < "$1"; }

# Usage: exits_with CODE COMMAND...
exits_with() {
  local wanted="$1" code=0
  shift
  "$@" || code=$?
  test $code -eq "$wanted" || fail "$* exited with $code, and not $wanted"
}

# Usage: is_refused CODE PATTERN ARGUMENTS...
# The program has to print nothing, and to give one message, which is left in the file `error`.
is_refused() {
  local code="$1" pattern="$2"
  shift 2
  exits_with "$code" "$PROGRAM" "$@" > printed 2> error
  test ! -s printed || fail "$* printed something"
  test "$(wc -l < error)" -eq 1 && grep -q -e "$pattern" error || fail "$* said: $(cat error)"
}
