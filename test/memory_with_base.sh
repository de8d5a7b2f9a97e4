#!/bin/sh
# Measures the peak memory of runs with a base, which take longer, so their lists are shorter.
exec "$(dirname "$0")/memory.sh" 32 8 1 base
