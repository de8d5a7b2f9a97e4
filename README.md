# mailpack

mailpack is for a mailing house that keeps the exact address list of every job it has printed. It
packs a list into a small archive, and restores it byte for byte. It measures which fields predict
others, as a postcode does a town, and codes each field with the help of such a *parent*. House
numbers are predicted along the street in ones or twos.

A million made-up addresses take 70.9 MB as text, and this much once they're packed:

| Order            | mailpack | bzip2 -9 | xz -9  | gzip -9 |
|------------------|----------|----------|--------|---------|
| Street by street | 2.2 MB   | 4.9 MB   | 5.7 MB | 7.9 MB  |
| Shuffled         | 5.5 MB   | 7.9 MB   | 7.6 MB | 15.9 MB |

## Pack and restore a list

Build the program with `stet build -o tmp/mailpack`, and put it on your PATH. These commands make up
a list, pack it, restore it and check the result:

```sh
mailpack sample --rows 20000 > jan.csv
mailpack compress jan.csv -o jan.mpk --top 3
mailpack decompress jan.mpk -o restored.csv
cmp jan.csv restored.csv
```

`compress` reports each field's parent, and the addresses that cost the most to store:

```text
20,001 rows in 1 block: 1,405,241 bytes to 45,164 (3.2%)

field     parent    by        rows  bytes alone   bytes
title     forename  values  20,001        4,636   2,198
forename  -         values  20,001       11,354  11,354
surname   -         values  20,001       25,737  25,737
number    street    steps   20,001        2,717   2,106
street    -         values  20,001        1,851   1,851
town      -         values  20,001          279     279
county    town      values  20,001          492     430
postcode  street    values  20,001        1,902   1,162

Costliest addresses
 bits  line  mostly  address
114.2   478  town    Mr,John,Kingsman,11,Millenmouth Street,Eastcombe,Kingsingbyshire,BR1 4BA
 97.7  5386  town    Ms,Laura,Brookener,16,Ashringdale Road,Fairmingford,Kingsingbyshire,AS3 7CA
 88.0  3144  town    Mrs,Emma,Eastlefield,10,Dunercombe Street,Dundale,Kingsingbyshire,BR2 2CA
```

A list has an address in each row, with commas, tabs, semicolons or bars between its fields. Its
first row names them, unless you pass `--no-header`. `--quiet` leaves out the report. Without `-o`,
`decompress` prints the list. `mailpack analyze jan.csv` saves nothing, and also shows how well each
field predicts every other.

> **A pipe that ends early can't be told from a shorter list,** so that list is saved, with exit
> code 0. To repack an archive, restore it to a file first, or save the new one under another name.

## Pack and restore a repeat job

A job that goes to nearly the same list as an earlier one can be packed against that job's archive,
which is then its *base*. Here February's list is January's, with some addresses dropped and some
surnames changed:

```sh
awk -F, -v OFS=, 'NR % 97 == 0 { $3 = "Taylor" } NR % 53 != 0' jan.csv > feb.csv
mailpack compress feb.csv -o feb.mpk --base jan.mpk --top 0
mailpack decompress feb.mpk --base jan.mpk | cmp - feb.csv
```

By itself, February would take about 45 KB. Against January it takes under 1 KB:

```text
19,624 rows in 1 block: 1,378,431 bytes to 730 (0.1%)
19,624 rows matched in jan.mpk

field     parent  base  by        rows  bytes alone  bytes
title     -       yes   values  19,624        4,548      5
forename  -       yes   values  19,624       11,144      5
surname   -       yes   values  19,624       25,232    224
number    -       yes   values  19,624        2,871      5
street    -       yes   values  19,624        1,850      5
town      -       yes   values  19,624          279      5
county    -       yes   values  19,624          483      5
postcode  -       yes   values  19,624        1,895      5
(match)   -       -     -       19,624            -    346
```

`base` says which fields draw on the base, and `bytes alone` is the size with neither a parent nor
the base. `(match)` is what it takes to say which row of the base each row corresponds to. `analyze`
takes `--base` too.

> **If you lose or replace a base, you lose every list that was packed against it.** Those archives
> have only the differences, and nothing stops a later `-o jan.mpk` from replacing their base.

A base is known by its list's SHA-256. So any archive of exactly the same list will do in its place,
whatever its name, age or `--memory`, and one can be made again from jan.csv.

If you keep your bases in a folder, `decompress` can find the right one there, by the name that it
had when the job was packed:

```sh
mkdir store
mv jan.mpk store
mailpack decompress feb.mpk --base store | cmp - feb.csv
```

## What is proved, and what is only tested

Some things are checked on every run, which stops if one fails. Each block of the list is decoded
and compared with its text before it's written, each field has to take the bytes that it was
measured at, and no field may depend on itself. Restoring checks CRC-32s, which catch accidents but
not forgery. A base is checked whole first, and has to give the same list again as it's used.

Each point below says first what is proved, and then where that proof stops.

**Getting your list back.** The whole round trip is tested and checked on every run, but not proved.
- Every byte of the list goes into a block, in order, and only the final block is marked last, if
  the list doesn't change while it's read. Writing those blocks to the file, and refusing a list
  that does change, are only tested.
- Any text can be cut into blocks, without a crash or an endless loop.
- Nothing is lost by cutting rows into fields, by taking a house number out of its cell, or by
  storing a block as it is. The coding that makes a block smaller isn't proved.
- Restoring gives out a block only if the list so far has the CRC-32 that the archive recorded. It
  succeeds only after the block that's marked last, with nothing behind it. That this refuses a
  damaged or reordered archive, and accepts a good one, is only tested.

**Bases.**
- An archive that needs a base gives out nothing unless the base has the SHA-256 that it recorded.
  Packing and restoring succeed only after the base has been checked again at the end. Working out
  that SHA-256, catching a damaged or changed base, and finding the same rows of it again when
  restoring, are only tested.
- Even a forged archive can only choose a name that's directly in the `--base` folder. Finding a
  base that's there, and where links may lead, are only tested.

**Parents and the report.** These proofs go by the fields and costs that were found. Finding the
fields and measuring their costs are only tested.
- A field gets a parent only when it measures smaller with that parent than with none. That no
  other choice of parents is cheaper is only tested, for up to five fields.
- A field draws on the base only when it measures smaller that way, with the same parent. That the
  whole block is then smaller is only tested.
- Each field is restored once, and after its parent.
- The costliest addresses are in order, each with its own line and cost. The header isn't among
  them, and no address is left out while there's room, or for a cheaper one. Ties, that none is
  listed twice, and what's printed, are only tested.

**Memory and size.**
- No block is packed or restored, even a base's, if its estimated memory is over the limit. That the
  estimate counts the base's rows too is proved for packing, and only tested for restoring. Real
  memory is only measured, on ten kinds of list at up to 256M, and the worst took under 60% of its
  limit.
- A block takes at most 26 bytes more than its text. A base adds 22 more, which isn't proved.

**Your files.** These proofs go by what the system says of each file at the start of a run.
- `-o` is never the list, archive or base that's being read. Nothing is packed, restored or reported
  if one of those is a regular file that standard output goes to.
- Nothing is packed or restored if standard error goes to one of those, and a base isn't read then.
  That no message is written either, and that other archives are spared, are only tested.
- The mode that's chosen for a new output gives the group and others nothing that the input or the
  base denies them by its mode, and nothing at all if the system names an access list for either.
  That the file really has that mode, finished or not, is only tested.

**The rest is only tested.** A crash or a failing disk leaves the old output file or the new one,
Ctrl-C leaves no other file, and an empty list spares a file that has bytes. Archives from earlier
versions can still be read. Rows are matched as far as the limits below say, and the examples above
run as shown.

## Limits

### Lists
A list that's misread still comes back exactly, but its archive is larger and its report less
useful.
- The layout is guessed from the first 200 rows. The guess can go wrong if most of them are blank,
  or if carriage returns inside quotes outnumber the line feeds that end the rows.
- A blank line counts as an address. A first line that's blank, or is Excel's `sep=;`, is taken for
  the header.
- Ditto marks are read as quotes, which can join several addresses into one.
- Columns after the 48th gain little, and are charged to the 48th.
- UTF-16 isn't understood. `compress` and `analyze` warn of it, if the list begins with the bytes
  FF FE or FE FF.

### The report
- The costliest addresses aren't a way to find mistakes, since rare names, new streets and a block's
  first rows cost much too. Of 50 wrong towns put into 100,000 addresses, the top 100 had 3.
- A matched row may be another person's, so that count isn't the overlap of two jobs.
- Only the first 32 bytes of a field's name are shown, so names that begin alike may look the same.

### Memory and time
- `--memory` covers the whole process, when restoring too. It's 256M by default, and at least 32M. A
  long list is cut into blocks that fit, so more memory gives a smaller archive.
- A limit that made an archive is enough to restore it, and to pack against it. Another archive of a
  base's list may need the limit that made that one.
- The million addresses above took 5 or 10 seconds of processor time to pack, which up to four cores
  share, and 0.5 or 1.4 to restore. The time to pack a row grows with the square of its fields.

### Bases
- A base has to be a regular file that needs no base itself, so a restore never takes more than two
  files.
- Only `decompress` takes a folder. It tries no other name or subfolder, and follows no link that
  leads out of the folder.
- If you pack against a link, such as latest.mpk, it's the link's name that is looked for later.

### Matching rows
Matching only affects an archive's size. Rows are looked for within a reach that grows with
`--memory`. For rows of 100 bytes and ten fields, that's at least 35,000 rows by default and 2,500
at 32M, and it's less for longer rows.
- A run of rows may move that far either way, less its own length. A single row that moves far may
  be coded again, if that's cheaper.
- A run of that many rows may be dropped. If more are dropped at once, or over a third of the rows
  all along a long list, the rest may go unmatched.
- In street order, a run that's added may be many times as long. In another order, one that's three
  or four times as long can leave many later rows unmatched.
- A list with many unmatched rows, other columns or another order can come out larger than it would
  alone, by 13% in one trial at 32M.

### Files
- A list that's replaced during a run, as by `sed -i`, is archived in its old version. One that's
  rewritten with its size and modification time kept may be archived as a mix of both versions.
- `-o` replaces a file without asking, unless the list is empty and the file isn't. A file that
  another program saves in a run's last moment can be replaced even then.
- `Ctrl-\`, a second Ctrl-C, SIGKILL or a power cut may leave a hidden `.NAME.*.saving~` until NAME
  is next saved. After `decompress`, that file has plain addresses in it.
- Without `-o`, a damaged archive may print much of its list before it's refused.
- `-o` can't go into a folder that may be written but not listed, and the input can't be a socket.
  Both exit with 3.

### Redirections
A run is refused if its output or its messages would go into its input or its base, or its messages
into any archive. A redirection can still spoil a file in these ways:
- A shell's `>` or `2>` empties the file before the run starts.
- `>>` adds to any archive that isn't the input or the base, and so does `2>>` if the run may not
  read that archive.
- Only archives are spared from `2>>` if the command line can't be understood, so `--bogus 2>>
  feb.csv` adds to the list. The same goes for a list that's piped in, and for a base in a folder
  whose recorded name is damaged or is a link that leads out.

### Permissions
A private list gets a private archive, since a new output gives the group and others nothing that
its input or its base denies them. A file that `-o` replaces keeps its own permissions.
- The input's owner and group aren't copied, so the output's group can be another than the input's.
- If an input has an access list, a new output is private, and you have to share it yourself. Only
  the lists that `setfacl` makes on Linux are noticed, and not those of NFS 4 or macOS.

## Exit codes

| Code | Meaning |
|------|---------|
| 1    | An archive is refused, or its base is missing or refused. |
| 2    | The command line is wrong, or the run would spoil a file, and so saves nothing. |
| 3    | Reading or writing fails, or the list or the base changes during the run. |

NOTES.md has the finer rules, and AGENTS.md says where a programmer should start.
