#!/bin/sh
# Measures the peak memory of a built mailpack on awkward lists, and fails if it's over the limit.
# Usage: slow/memory.sh PROGRAM [LIMIT_IN_MEBIBYTES...]. It needs python3 and GNU time.
set -eu
program=$1
shift
folder=$(mktemp -d)
trap 'rm -r "$folder"' EXIT

make_list() {
  python3 - "$1" "$2" <<'END'
import base64, random, sys

def letters(count): return base64.b32encode(random.randbytes(count))[:count].lower()
def word(count): return letters(count).translate(bytes.maketrans(b"234567", b"ABCDEF"))
def noise(count): return random.randbytes(count).translate(bytes.maketrans(b'\n,\t;|"', b"abcdef"))
def row(count, cell): return b",".join(cell() for _ in range(count)) + b"\n"

random.seed(1)
make_row = {
    "distinct": lambda: row(4, lambda: word(5)),
    "numbers": lambda: row(8, lambda: b"%d%s" % (random.randrange(10**6), word(2))),
    "wide": lambda: row(48, lambda: b"%d %s" % (random.randrange(999), word(3))),
    "forms": lambda: (lambda text: b"".join(b"%d,1%s\n%d,2%s\n" % (n, text, n, text)
        for n in [random.randrange(9)]))(b"x" + noise(3000)),
    "long": lambda: row(4, lambda: noise(4000)),
    "binary": lambda: random.randbytes(5000),
    "blank": lambda: b"\n" * 5000,
}[sys.argv[1]]

left = int(sys.argv[2])
while left > 0:
    left -= sys.stdout.buffer.write(make_row())
END
}

# Prints a run's peak in mebibytes, rounded up.
peak() {
  /usr/bin/time -f %M -o "$folder/peak" "$program" "$@" > /dev/null
  echo $((($(cat "$folder/peak") + 1023) / 1024))
}

status=0
for limit in ${*:-32 64 256}; do
  for kind in sample distinct numbers wide forms long binary blank; do
    # This is enough for at least three blocks of any kind.
    if [ $kind = sample ]; then
      "$program" sample --order shuffled --rows $((limit * 5000))
    else
      make_list $kind $((limit * 300000))
    fi > "$folder/list"

    packing=$(peak compress "$folder/list" -o "$folder/archive" -m "${limit}M" --top 1000)
    unpacking=$(peak decompress "$folder/archive" -o "$folder/back" -m "${limit}M")
    cmp "$folder/list" "$folder/back"
    echo "${limit}M, $kind: ${packing}M to compress, and ${unpacking}M to decompress"
    if [ "$packing" -gt "$limit" ] || [ "$unpacking" -gt "$limit" ]; then status=1; fi
  done
done

exit $status
