#!/bin/sh
# Runs the examples in README.md, and checks that they print what it shows.
set -eu
readme=$(dirname "$0")/../README.md

# Usage: blocks LANGUAGE
blocks() { awk -v start='```'"$1" '/^```/ { is_inside = $0 == start; next } is_inside' "$readme"; }

mailpack() { "$PROGRAM" "$@"; }

blocks sh > examples
blocks text > shown
test -s shown
. ./examples > printed
diff shown printed
