#!/bin/sh
# Tries the built program, $PROGRAM, in an empty folder.
set -eu

"$PROGRAM" sample --rows 1000 > list.csv
test "$(wc -l < list.csv)" -eq 1001
