# Reviews

## 2027-01-08, of commit 5c9160e

There are two bugs. Neither loses data: both lists come back exactly.

### Bug 1. Commas in the addresses make a list with tabs, semicolons or bars be cut at the commas

    mailpack sample --rows 20000 | awk -F, '
      NR == 1 { print "name\taddress\tpostcode"; next }
      { print $1" "$2" "$3"\t"$4" "$5", "$6", "$7"\t"$8 }' > list.tsv
    mailpack compress list.tsv -o list.mpk --top 0

A row is then `Mr John Ashford→2 Haldale Road, Bradmingby, Kingsingbyshire→BR1 0AA`.

**Right:** the fields are name, address and postcode. README.md says that tabs may be between a
list's fields, and that its first row names them. That row has two tabs and no comma, and such a
list has no reason to quote a comma. With `/` for each comma, those fields are found, the house
numbers are coded by steps, and the archive takes 51,374 bytes.

**Seen:** exit 0, no warning, 82,055 bytes, and a tree of fields that the list doesn't have:

    field                  parent    by        rows  bytes alone   bytes
    name�address�postcode  -         values  20,001       78,245  78,245
    column 2               -         values  20,001          282     282
    column 3               column 2  values  20,001        3,753   3,491

`analyze` of `Name;Ort\nAnn;Bonn, Beuel\nBob;Kiel, Wik\n` likewise gives the fields `Name;Ort` and
`column 2`. So do rows like `Ashford, John;Haldale Road, 2;Bradmingby` under `name;street;town`, and
the same happens with bars.

### Bug 2. After a long added run, a list that isn't in street order loses rows of its base

    mailpack sample --rows 100000 --order shuffled > feb.csv
    sed 2,40001d feb.csv > jan.csv      # February is January, with 40,000 addresses added in front
    mailpack compress jan.csv -o jan.mpk -m 32M --quiet
    mailpack compress feb.csv -o feb.mpk -m 32M --base jan.mpk

**Right:** January's 60,000 addresses are matched, since all are there, unchanged and in order.
README.md says that a run that's added "may be many times as long" as the 2,500 rows that may be
dropped, and this is 16 times. With the same run added at the end, the archive takes 254,731 bytes.
In street order, a run of 160,000 in front does no harm.

**Seen:** "43,419 rows matched", and 548,592 bytes, which is more than the 531,444 with no base.
The loss begins at three or four times the 2,500: with 10,000 added it's 98,779 bytes, against
67,735 at the end. It happens in surname order too. At the default memory, with 700,000 of 1,000,000
added, 220,336 rows are matched of the 300,000 shared, in 5.3 MB against 4.4 MB.

### For the owner to decide
I saw each of these. README.md, NOTES.md or a claim allows or names it, but it could hurt a user.

1. **Repacking through a pipe can wipe an archive.** In
   `mailpack decompress feb.mpk | mailpack compress /dev/stdin -o feb.mpk`, with `--base` forgotten,
   the first run is refused. The second replaces feb.mpk with an archive of no rows, and the
   pipeline exits with 0. Should an empty input be allowed to replace an archive?
2. **`-o` replaces a base without a word.** After `compress feb.csv -o store/jan.mpk`, nothing that
   was packed against the old jan.mpk can be restored. Should replacing an archive take a flag?
3. **`2>>` can still spoil an input.** `decompress feb.mpk 2>> feb.mpk` adds its refusal to a good
   archive, which is then refused as damaged. `decompress X --base store 2>> store/jan.mpk` does the
   same to the base, if X is cut short in its first record, or if store/jan.mpk is a link that leads
   out of the folder. The last sits badly with rule 11 in NOTES.md.
4. **"Rows matched" can count many strangers.** Of 20,000 shuffled addresses, none of them in the
   base, 7,625 were "matched" at 32M. A list had 73,733 rows matched in a base of 60,001. Someone
   who reads that as the overlap of two jobs is misled.
5. **A link's own name is recorded.** Pack against latest.mpk, a link to jan.mpk, and later point it
   at mar.mpk. Then `--base store` fails although jan.mpk is there, and the message names only
   latest.mpk.
6. **A list that's rewritten during a run, with its size and time kept,** is archived as a mix of
   both versions, with exit 0.
7. **A killed `decompress -o` leaves plain addresses** in a hidden file, until that name is saved
   again. And without `-o`, a cut archive printed 994,903 of 1,000,001 rows before it exited with 1.

### Tried, and found right
- Folders: 40 odd names for a base, among them Latin-1, a line feed and 255 bytes. Also `.`, `..`,
  `/`, extra slashes, links, a missing folder, a piped archive, and `-o` into the folder.
- 381 drawn pairs of lists, packed and restored from a folder at mixed limits. They had stray
  quotes, every line end, 60 columns, rows around 64 KiB and empty lists. About half then had the
  archive or base cut or a bit flipped, and each of those was refused with 1 and no output.
- A piped list of 4.5 GB, alone and with a base, which took at most 82 MiB of the 256.
- Each of seven kinds of list against each as its base, at 32M, which took at most 18 MiB.
- Dropped, added and moved runs in street order, at the limits that README.md gives for 32M.
- Ctrl-C, SIGTERM and SIGHUP to a whole pipeline, `nohup`, two saves of one name at once, a full or
  closed standard output, and `--memory` from 0 to 8000000T.

I didn't try files that the user may not read, since the review ran as root.
