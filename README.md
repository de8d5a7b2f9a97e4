# mailpack

Compresses address lists, and restores them byte for byte. It measures how well each field predicts
every other, chooses the cheapest tree of dependencies, and range-codes each value from those
already seen with its parent's value. House numbers are predicted along the street in ones or twos,
even where they share a column with it, as in "12 Mill Lane".

Build it with `stet build -o tmp/mailpack`, and put that on your PATH.

    mailpack sample --rows 20000 > list.csv         # make up a list
    mailpack compress list.csv -o list.mpk --top 3
    mailpack decompress list.mpk | cmp - list.csv   # or write it to a file, with -o
    mailpack analyze list.csv --memory 32M          # what each field saves on every other

`compress` prints the tree, and the costliest addresses:

    20,001 rows in 1 block: 1,405,241 bytes to 45,164 (3.2%)

    field     parent    by        rows  bytes alone   bytes
    title     forename  values  20,001        4,636   2,198
    forename  -         values  20,001       11,354  11,354
    surname   -         values  20,001       25,737  25,737
    number    street    steps   20,001        2,717   2,106
    street    -         values  20,001        1,851   1,851
    town      -         values  20,001          279     279
    county    town      values  20,001          492     430
    postcode  street    values  20,001        1,902   1,162

    Costliest addresses
     bits  line  mostly  address
    114.2   478  town    Mr,John,Kingsman,11,Millenmouth Street,Eastcombe,Kingsingbyshire,BR1 4BA
     97.7  5386  town    Ms,Laura,Brookener,16,Ashringdale Road,Fairmingford,Kingsingbyshire,AS3 7CA
     88.0  3144  town    Mrs,Emma,Eastlefield,10,Dunercombe Street,Dundale,Kingsingbyshire,BR2 2CA

Addresses are ranked by the bits that they really cost. A mistake can cost much, but so do rare
names, new streets and a block's first rows, so this isn't a way to find mistakes. Of 50 wrong towns
put into 100,000 addresses in street order, the top 100 had 3.

A list is delimited text. It has an address in each row, with commas, tabs, semicolons or bars
between its fields. Its first row names them, unless you pass `--no-header`. `--memory` covers the
whole process, when restoring too, and is 256M by default and at least 32M. A long list is cut into
blocks that fit, so more memory gives a smaller archive.

The exit code is 1 if an archive is refused, 2 for a bad command line, and 3 if reading or writing
fails. If `-o` or standard output is the same file as the input, it's 2, and nothing is written.

Rows end in a line feed, with or without a carriage return. But if a list's first 64 KiB has more
carriage returns that no line feed follows than it has line feeds, then carriage returns end its
rows and count its lines throughout, and a line feed is an ordinary byte.

UTF-16 isn't understood. Such a list comes back exactly, but its report is garbled, and its archive
is larger than it would be as UTF-8. `compress` and `analyze` warn of that on standard error, if the
list begins with the bytes FF FE or FE FF.

A new output file gets the usual permissions, less any that its input denies to the group or to
others, so a private list gets a private archive. An input that isn't a regular file, such as a
pipe, denies nothing. A file that `-o` replaces keeps its mode. The input's owner and group aren't
copied, so the group that may read the output can be another than the input's.

These are the sizes of a million made-up addresses, which take 70.9 MB as text:

| Order            | mailpack | bzip2 -9 | xz -9  | gzip -9 |
|------------------|----------|----------|--------|---------|
| Street by street | 2.2 MB   | 4.9 MB   | 5.7 MB | 7.9 MB  |
| Shuffled         | 5.5 MB   | 7.9 MB   | 7.6 MB | 15.9 MB |

Compressing them took 5 and 10 seconds of processor time, which up to four cores share, and
restoring them 0.5 and 1.4. The time to compress a row grows with the square of its fields.

## How sure it is

**Checked on every run.** Each block is decoded and compared with its text before it's written, each
field has to take the bytes that it was measured at, and the chosen tree can't have a cycle. The run
stops if one of these fails. Restoring checks CRC-32s, which catch accidents but not forgery.

**Proved,** and where each proof stops:
- If the list doesn't change while it's read, its blocks in order are the whole of it, and only the
  final one is marked last. That the frames then reach the file, after the signature and with
  nothing else, is only tested. So is refusing a list that does change.
- Cutting off a block never panics, and takes at least a row if any text is left.
- These parts of the round trip lose nothing. A row is its cells joined. A column has exactly its
  field's cells, and a block's columns join back into its text. A house number and its form make the
  cell again, in every row. A frame's header reads back, and a frame restores its text if it's
  stored as it is, or if its block decodes. What lies between them is only tested, and checked on
  every run: the range coder, the models for spellings, values and steps, a block's own layout, and
  that the decoder's limits let a good block through.
- A field gets a parent only when its measured size is smaller with that parent than with none.
  The size that's chosen is checked on every run. The others, including the one that it beat, are
  only tested, against writing every field with every parent on drawn lists.
- The order for decoding a tree has each field once, and after its parent.
- Restoring gives out a block only if the whole list so far has the CRC-32 that its frame recorded.
  It succeeds only after a frame that's marked last, with nothing behind it. That this refuses a
  damaged or reordered archive, and accepts a good one, is only tested.
- The list of the costliest is in order, and as long as it can be. Each entry has the line and the
  cost of a row other than the header, and no address in any block is left out for a cheaper one.
  Which byte ends a line, and what each cell costs, are only tested. So are ties, that no address is
  listed twice, and what's printed, against a ranking of every address in drawn lists of several
  blocks.
- No block is encoded or decoded whose estimated memory is over the limit. Real memory is only
  measured, on ten kinds of list: by test/memory.sh at 32M, and by slow/memory.sh on longer lists
  and at up to 256M. Both allow 75% of the limit, and the worst took under 60%.
- A block takes at most 26 bytes more than its text.
- An output file is saved only after the system has said that it isn't the input. An input is opened
  only after the system has said that it isn't a regular file, or isn't standard output.
- Where a new output file is given a mode, that has no permission for the group or others that the
  input's mode denies them. That every new file is given one or else is private, and the mode that
  it really has, finished or not, are only tested.

**Only tested.** The tree is the cheapest there is (against trying them all, for up to five fields).
A crash or a failing disk leaves the old output file or the new one, and Ctrl-C leaves no other file.
Archives of version 1 can still be read: src/version_1.tests restores three, and pins each model's
bytes on up to 1.5 million rows and a megabyte of spellings.

The format is described at the tops of archive.stet, frame.stet, block.stet and field.stet in src/.
