# mailpack

Compresses address lists, and restores them byte for byte. It measures how well each field predicts
every other, chooses the cheapest tree of dependencies, and range-codes each value from those
already seen with its parent's value. House numbers are predicted along the street in ones or twos,
even where they share a column with it, as in "12 Mill Lane".

Build it with `stet build -o tmp/mailpack`, and put that on your PATH.

    mailpack sample --rows 20000 > list.csv         # make up a list
    mailpack compress list.csv -o list.mpk --top 3
    mailpack decompress list.mpk | cmp - list.csv   # or write it to a file, with -o
    mailpack analyze list.csv --memory 32M          # what each field saves on every other

`compress` prints the tree, and the costliest addresses:

    20,001 rows in 1 block: 1,405,241 bytes to 45,164 (3.2%)

    field     parent    by        rows  bytes alone   bytes
    title     forename  values  20,001        4,636   2,198
    forename  -         values  20,001       11,354  11,354
    surname   -         values  20,001       25,737  25,737
    number    street    steps   20,001        2,717   2,106
    street    -         values  20,001        1,851   1,851
    town      -         values  20,001          279     279
    county    town      values  20,001          492     430
    postcode  street    values  20,001        1,902   1,162

    Costliest addresses
     bits  line  mostly  address
    114.2   478  town    Mr,John,Kingsman,11,Millenmouth Street,Eastcombe,Kingsingbyshire,BR1 4BA
     97.7  5386  town    Ms,Laura,Brookener,16,Ashringdale Road,Fairmingford,Kingsingbyshire,AS3 7CA
     88.0  3144  town    Mrs,Emma,Eastlefield,10,Dunercombe Street,Dundale,Kingsingbyshire,BR2 2CA

Addresses are ranked by the bits that they really cost. A mistake can cost much, but so do rare
names, new streets and a block's first rows, so this isn't a way to find mistakes. Of 50 wrong towns
put into 100,000 addresses in street order, the top 100 had 3.

## Repeat jobs

A job that goes to nearly the same list as an earlier one can be packed against that job's archive,
which is then its *base*. `analyze` takes `--base` too, and `--quiet` leaves out the report.

    mailpack compress jan.csv -o jan.mpk --quiet
    mailpack compress feb.csv -o feb.mpk --base jan.mpk --top 1
    mailpack decompress feb.mpk --base jan.mpk | cmp - feb.csv

Here each month lacks 2% of 300,000 addresses, February has 1% of its surnames changed, and the
running numbers and barcodes differ. By itself, February takes 664 KB.

    293,993 rows in 8 blocks: 28,992,721 bytes to 83,842 (0.3%)
    288,218 rows matched in jan.mpk

    field     parent    base  by         rows  bytes alone   bytes
    seq       -         -     steps   293,993          176     176
    title     forename  yes   values  293,993       67,729   1,117
    forename  -         yes   values  293,993      166,177   4,546
    surname   -         yes   values  293,993      369,156  17,760
    number    seq       yes   steps   293,993       42,618   4,731
    street    -         yes   values  252,663       21,492   9,544
    street    postcode  yes   values   41,330        3,424   1,424
    town      -         yes   values  293,993        4,049   1,159
    county    town      yes   values  286,807        9,495     553
    county    -         yes   values    7,186          145      30
    postcode  street    yes   values  252,663       20,440   3,606
    postcode  -         yes   values   41,330        3,315     587
    barcode   -         -     steps   130,038       12,132  12,132
    barcode   town      -     steps   122,538       11,457  11,374
    barcode   town      yes   steps    41,417        3,942   3,858
    (match)   -         -     -       293,993            -  10,638

    Costliest addresses
     bits    line  mostly  address
    357.5  246107  street  0246106,Mr,David,Carlringkins,54,Harterton Drive,Blackingcombe,Oakbyshire,BL114 6AB,J45020246106BL1146AB

`base` says which fields draw on the base, and `bytes alone` is with neither a parent nor the base.
`(match)` is what it takes to say which row of the base each row corresponds to. A matched row may be
another person's, so that count isn't the overlap of the two jobs.

**If you lose or replace a base, you lose every list that was packed against it.** Those archives
have only the differences, and nothing stops a later `-o jan.mpk` from replacing their base. Any
archive of exactly the same list will do in its place, whatever its name, age or `--memory`, so one
can be made again from jan.csv. It's known by its list's SHA-256. A base has to be a regular file,
and has to stand alone, so a restore never takes more than two files.

**A folder of bases.** The `--base` of `decompress` may name a folder, so that one command line
serves for every job:

    mailpack decompress feb.mpk --base store -o feb.csv   # uses store/jan.mpk

The base is then the file directly in that folder that has the name which the archive recorded.
No other name or subfolder is tried. If the folder has nothing of that name, the run exits with 1 and
says what the base was named. Otherwise that file is checked like any base. An archive that stands
alone is restored whatever the folder holds. `compress` and `analyze` don't take a folder.

A link that leads out of the folder isn't followed. The run says so and exits with 3, and you can
name the link itself with `--base`. It may still give advice for programmers and "access is denied"
if you may not list the folder, or if the link is to a namesake, as from `--base jobs/store` to
/backup/jobs/store/x.mpk, and both folders have that file.

**How far rows may move.** With a base, blocks are a third of their usual size, and rows are looked
for up to about a block away, in either direction. For rows like these, of 100 bytes and ten fields,
that's at least 35,000 rows at the default memory, and 2,500 at 32M. It grows with `--memory`, and
is less for longer rows.
- A run of rows may move that far, less its own length.
- A run of that many may be dropped. If more are dropped at once, or over a third of the rows all
  along a long list, the rest may go unmatched.
- In street order, a run that's added may be many times as long. In another order, one that's three
  or four times as long can leave many later rows unmatched, and the archive larger than it would be
  alone.
- Rows that have moved are found by a cell that few rows in between have, such as a postcode. One
  that moves far by itself may be left unmatched, if it's cheaper to code again than to point to.

A list with other columns, or in another order, may gain nothing, and then its smaller blocks make
it larger than it would be alone, by 13% in one trial at 32M. Matching only ever affects the size.

A limit that made the base is enough to pack against it, and a limit that packed against a base is
enough to restore with it. Another archive of the base's list may need the limit that made that one.

## Details

A list is delimited text. It has an address in each row, with commas, tabs, semicolons or bars
between its fields. Its first row names them, unless you pass `--no-header`. `--memory` covers the
whole process, when restoring too, and is 256M by default and at least 32M. A long list is cut into
blocks that fit, so more memory gives a smaller archive.

The layout is found from the first 200 rows, within the first 64 KiB, and `--no-header` makes no
difference to it. If the first row has just one of the four delimiters outside quoted cells, and more
than half of those rows, counting the first, have exactly as many of it, then that's the delimiter.
Otherwise it's the one that a typical row has most of. There are at least as many columns as the
first row has cells, up to 48, so other rows may leave off blanks at their ends.

The report shows only the first 32 bytes of a field's name, so names that begin alike may look the
same. Columns after the 48th are charged to the 48th. A blank line counts as an address, or as the
header if it's first, and ditto marks are read as quotes, which can join several addresses into one.
None of that changes the list that you get back.

The exit code is 1 if an archive or its base is refused, 2 for a bad command line, and 3 if reading
or writing fails. It's also 3 if the base changes during the run, or the list's size or modification
time does. A list that's replaced meanwhile, as by `sed -i`, is archived in its old version. If `-o`
or standard output is the same file as the input or the base, it's 2, and nothing is written.

If standard error is a regular file that's the input or the base, or that begins with `MLDC` as every
archive does, the run writes nothing at all, not even a message, and exits with 2. Any other file
serves as a log. A redirection can still spoil a file in these ways:
- Only archives are spared if the command line can't be understood, so `--bogus 2>> feb.csv` adds to
  the list. The same goes for a file that the run can't identify: a list that's piped in, or a base
  in a folder whose recorded name is damaged or is a link that leads out.
- An archive that the run may not read is spared only if it's known as the input or the base.
- Standard output is only compared with the input and the base, so `>>` adds to any other archive.
- A shell's `>` or `2>` empties the file before the run starts.

A list of no bytes never replaces a file that has any, whether it's packed or restored. The run saves
nothing, prints no report and exits with 2. It may be saved under a new name, or over an empty file.
**A pipe that ends early can't be told from a shorter list,** so that list is saved, with exit code
0. To repack an archive, restore it to a file first, or save the new one under another name.

Rows end in a line feed, with or without a carriage return. But if a list's first 64 KiB has more
carriage returns that no line feed follows than it has line feeds, then carriage returns end its
rows and count its lines throughout, and a line feed is an ordinary byte.

UTF-16 isn't understood. Such a list comes back exactly, but its report is garbled, and its archive
is larger than it would be as UTF-8. `compress` and `analyze` warn of that on standard error, if the
list begins with the bytes FF FE or FE FF.

A new output file gets the usual permissions, less any that its input or its base denies to the
group or to others, so a private list gets a private archive. The mode of an input that isn't a
regular file, such as a pipe, denies nothing. The input's owner and group aren't copied, so the group
that may read the output can be another than the input's.

If the input, or a base that's read, has an access list, a new output gives the group and others
nothing, even while it's unfinished. The access list isn't copied, so share the output yourself.
That's about the lists that `setfacl` makes on Linux: those of NFS 4 or macOS aren't noticed. A file
that `-o` replaces keeps its permissions, whatever the inputs' are.

These are the sizes of a million made-up addresses, which take 70.9 MB as text:

| Order            | mailpack | bzip2 -9 | xz -9  | gzip -9 |
|------------------|----------|----------|--------|---------|
| Street by street | 2.2 MB   | 4.9 MB   | 5.7 MB | 7.9 MB  |
| Shuffled         | 5.5 MB   | 7.9 MB   | 7.6 MB | 15.9 MB |

Compressing them took 5 and 10 seconds of processor time, which up to four cores share, and
restoring them 0.5 and 1.4. The time to compress a row grows with the square of its fields.

## How sure it is

**Checked on every run.** Each block is decoded and compared with its text before it's written, each
field has to take the bytes that it was measured at, and the chosen tree can't have a cycle. The run
stops if one of these fails. Restoring checks CRC-32s, which catch accidents but not forgery. A base
is checked whole before it's used, and has to give the same list again as it's used.

**Proved,** and where each proof stops.

*Getting your list back.* The whole round trip isn't proved. It's tested, and checked on every run.
- Every byte of the list goes into a block, in order, and only the final block is marked last, if
  the list doesn't change while it's read. Writing those blocks to the file, and refusing a list
  that does change, are only tested.
- Any text can be cut into blocks, without a crash or an endless loop.
- Nothing is lost by cutting rows into fields, by taking a house number out of its cell, or by
  storing a block as it is. The coding that makes a block smaller isn't proved.
- Restoring gives out a block only if the list so far has the CRC-32 that the archive recorded. It
  succeeds only after the block that's marked last, with nothing behind it. That this refuses a
  damaged or reordered archive, and accepts a good one, is only tested.

*Bases.*
- An archive that needs a base gives out nothing unless the base has the SHA-256 that it recorded.
  Packing and restoring succeed only after the base has been checked again at the end. Working out
  that SHA-256, catching a damaged or changed base, and finding the same rows of it again when
  restoring, are only tested.
- Even a forged archive can only choose a name that's directly in the `--base` folder. Finding a
  base that's there, and where links may lead, are only tested.

*The tree and the report.* These go by the fields that were found. Finding the delimiter, the line
end and the columns is only tested, and so is measuring costs, apart from the check above.
- A field gets a parent only when it measures smaller with that parent than with none.
- A field draws on the base only when it measures smaller that way, with the same parent. That the
  whole block is then smaller is only tested.
- Each field is restored once, and after its parent.
- The costliest addresses are in order, each with its own line and cost. The header isn't among
  them, and no address is left out while there's room, or for a cheaper one. Ties, that none is
  listed twice, and what's printed, are only tested.

*Memory and size.*
- No block is packed or restored, even a base's, if its estimated memory is over the limit. That the
  estimate counts the base's rows too is proved for packing, and only tested for restoring.
- A block takes at most 26 bytes more than its text. A base adds 22 more, which isn't proved.

Real memory is only measured, on ten kinds of list, alone and with a base: by the scripts in test/
at 32M, and by slow/memory.sh on longer lists and at up to 256M. Both allow 75% of the limit, and
the worst took under 60%.

*Your files.* Which file is which is asked of the system at the start of a run.
- `-o` is never the list, archive or base that's being read. Nothing is packed, restored or reported
  if one of those is a regular file that standard output goes to.
- Nothing is packed or restored if standard error goes to one of those, and a base isn't read then.
  That no message is written either, and that other archives are spared, are only tested.
- The mode that's chosen for a new output gives the group and others nothing that the input or the
  base denies them by its mode, and nothing at all if the system names an access list for either.
  That the file really has that mode, finished or not, is only tested.

**Only tested.** The tree is the cheapest there is (against trying them all, for up to five fields).
A crash or a failing disk leaves the old output file or the new one, and Ctrl-C leaves no other file.
An empty list spares a file that has bytes. That's looked at just before the output is synced and
renamed, so a file that another program saves in that last moment is still replaced.
Archives of version 1 can still be read: src/version_1.tests restores three, and pins each model's
bytes on up to 1.5 million rows and a megabyte of spellings. An archive that needs a base is version
2, which src/version_2.tests pins. Which rows are matched, how far they may move and how small a
repeat job gets are tested by test/repeat.sh and slow/repeat.sh.

The format is described at the tops of archive.stet, signature.stet, reference.stet, frame.stet,
block.stet, field.stet and changes.stet in src/.
