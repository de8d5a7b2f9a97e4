#!/bin/sh
# Runs test/memory.sh with far longer lists, and with larger limits. Usage: slow/memory.sh PROGRAM
set -eu
PROGRAM=$(realpath "$1")
export PROGRAM
script=$(realpath "$(dirname "$0")/../test/memory.sh")
folder=$(mktemp -d)
trap 'rm -r "$folder"' EXIT
cd "$folder"

"$script" 32 200
"$script" 64 32
"$script" 256 12
