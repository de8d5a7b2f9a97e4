# Writes the lists for repeat.sh, from a made-up one on standard input. Usage: repeat_jobs.py REACH
import random, sys

header, *rows = sys.stdin.buffer.read().splitlines()
reach = int(sys.argv[1])

def write(name, job, addresses):
    with open(name, "wb") as out:
        out.write(b"seq,%s,barcode\n" % header)
        for number, row in enumerate(addresses, 1):
            postcode = row.split(b",")[-1].replace(b" ", b"")
            out.write(b"%07d,%s,J%d%07d%s\n" % (number, row, job, number, postcode))

def corrected(row):
    cells = row.split(b",")
    if random.random() < 0.01: cells[2] = random.choice(rows).split(b",")[2]
    return b",".join(cells)

random.seed(1)
in_jan = [random.random() >= 0.02 for _ in rows]
in_feb = [random.random() >= 0.02 for _ in rows]
changed = [corrected(row) for row in rows]

# Writes a pair of lists, and prints how many rows they share, with the header.
def write_jobs(name, dropped, added):
    jan = [at for at in range(len(rows)) if in_jan[at] and at not in added]
    feb = [at for at in range(len(rows)) if in_feb[at] and at not in dropped]
    write(f"{name}-jan.csv", 4501, [rows[at] for at in jan])
    write(f"{name}-feb.csv", 4502, [changed[at] for at in feb])
    print(name, 1 + len(set(jan) & set(feb)))

fifth = len(rows) // 5
write_jobs("plain", [], [])
write_jobs("runs", range(fifth, fifth + reach // 7), range(3 * fifth, 3 * fifth + reach // 7))
write_jobs("long", range(fifth, fifth + reach), range(2 * fifth, 2 * fifth + 3 * reach))

# Short runs move as far as they may, either way, all along the list.
moved = list(rows)
for at in range(reach // 3, len(rows) - reach - 50, reach // 7 + 50):
    moved[at:at + 50], moved[at + reach:at + reach + 50] = (
        rows[at + reach:at + reach + 50], rows[at:at + 50])
write("moved-jan.csv", 4501, rows)
write("moved-feb.csv", 4502, moved)
print("moved", 1 + len(rows))
