#!/bin/sh
# Measures the peak memory of the built program, $PROGRAM, on awkward lists, in an empty folder.
# Usage: memory.sh [LIMIT_IN_MEBIBYTES [BLOCKS_IN_A_LONG_LIST [IN_A_SHORT_LIST [alone|base]]]]
# It needs python3 and GNU time.
set -eu
limit=${1:-32}
long_blocks=${2:-28}
short_blocks=${3:-2}
way=${4:-alone}
awkward_list=$(realpath "$(dirname "$0")/awkward_list.py")

# The peak creeps up as a list goes on, so these short ones have to leave a quarter to spare.
allowed=$((limit * 3 / 4))

# No block has more text than this, or more made-up addresses.
block_bytes=$(((limit - 16) * 1048576 / 12))
block_rows=$(((limit - 16) * 700))

# Prints a run's peak in mebibytes, rounded up.
peak() {
  /usr/bin/time -f %M -o peak "$PROGRAM" "$@" -m "${limit}M" > /dev/null || exit 1
  echo $((($(cat peak) + 1023) / 1024))
}

status=0

# Usage: measure KIND BLOCKS
measure() {
  if [ "$1" = sample ]; then
    "$PROGRAM" sample --order shuffled --rows $(($2 * block_rows))
  else
    python3 "$awkward_list" "$1" $(($2 * block_bytes))
  fi > list

  packing=$(peak compress list -o archive --top 1000)
  if [ "$way" = alone ]; then
    unpacking=$(peak decompress archive -o back)
    cmp list back
  else
    # It's hardest if just a few rows are as they were, so that each field is held nearly twice.
    LC_ALL=C sed '1~20!y/abcdefgh/bcdefgha/' list > repeat
    packing=$(peak compress repeat -o repeat.mpk --base archive --top 1000)
    unpacking=$(peak decompress repeat.mpk -o back --base archive)
    cmp repeat back
  fi

  echo "$1, $way: ${packing}M to compress and ${unpacking}M to decompress, of ${allowed}M allowed"
  if [ "$packing" -gt $allowed ] || [ "$unpacking" -gt $allowed ]; then status=1; fi
}

# One run seldom fills the cores, so the short lists are measured beside the long ones.
mkdir -p short
(
  cd short
  for kind in distinct numbers wide forms many_forms long binary blank; do
    measure $kind "$short_blocks"
  done

  exit $status
) &

# These are long enough to go over if a run holds on to each block's text, frame or costs.
measure shifting "$long_blocks"
measure sample $((2 * long_blocks))

wait $!
exit $status
