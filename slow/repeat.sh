#!/bin/sh
# Runs test/repeat.sh with every job at the default memory. Usage: slow/repeat.sh PROGRAM
set -eu
PROGRAM=$(realpath "$1")
export PROGRAM
script=$(realpath "$(dirname "$0")/../test/repeat.sh")
folder=$(mktemp -d)
trap 'rm -r "$folder"' EXIT
cd "$folder"

"$script" .
