#!/bin/sh
# Runs test/memory.sh with far longer lists, and with larger limits. Usage: slow/memory.sh PROGRAM
set -eu
PROGRAM=$(realpath "$1")
export PROGRAM
script=$(realpath "$(dirname "$0")/../test/memory.sh")
folder=$(mktemp -d)
trap 'rm -r "$folder"' EXIT
cd "$folder"

for way in alone base; do
  "$script" 32 200 2 $way
  "$script" 64 32 2 $way
  "$script" 256 12 2 $way
done
