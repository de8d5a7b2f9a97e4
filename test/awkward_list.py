# Prints a list that's hard on memory, for memory.sh. Usage: awkward_list.py KIND BYTES
import base64, random, sys

def letters(count): return base64.b32encode(random.randbytes(count))[:count].lower()
def word(count): return letters(count).translate(bytes.maketrans(b"234567", b"ABCDEF"))
def noise(count): return random.randbytes(count).translate(bytes.maketrans(b'\n,\t;|"', b"abcdef"))
def row(count, cell): return b",".join(cell() for _ in range(count)) + b"\n"

# The fields' sizes change from block to block, so what one frees doesn't suit the next.
def shifting_rows():
    sizes = [random.randrange(random.choice([4, 30, 300, 3000])) for _ in range(4)]
    count = 2**20 // (sum(sizes) + 40)
    return b"".join(b",".join(map(noise, sizes)) + b"\n" for _ in range(count))

# Two values in each field differ by just their numbers, so nearly every cell is a form as well.
def many_forms():
    rows = [row(8, lambda: b"1" + word(4)) for _ in range(1000)]
    return row(8, lambda: b"1") + row(8, lambda: b"2") + b"".join(rows)

random.seed(1)
make_rows = {
    "distinct": lambda: row(4, lambda: word(5)),
    "numbers": lambda: row(8, lambda: b"%d%s" % (random.randrange(10**6), word(2))),
    "wide": lambda: row(48, lambda: b"%d %s" % (random.randrange(999), word(3))),
    "forms": lambda: (lambda text: b"".join(b"%d,1%s\n%d,2%s\n" % (n, text, n, text)
        for n in [random.randrange(9)]))(b"x" + noise(3000)),
    "many_forms": many_forms,
    "long": lambda: row(4, lambda: noise(4000)),
    "binary": lambda: random.randbytes(5000),
    "blank": lambda: b"\n" * 5000,
    "shifting": shifting_rows,
}[sys.argv[1]]

left = int(sys.argv[2])
while left > 0:
    left -= sys.stdout.buffer.write(make_rows())
