# Reviews

## 2027-01-08, of commit 5c9160e

There are two bugs. Neither loses data: both lists come back exactly.

### Bug 1. Commas in the addresses make a list with tabs, semicolons or bars be cut at the commas

    mailpack sample --rows 20000 | awk -F, '
      NR == 1 { print "name\taddress\tpostcode"; next }
      { print $1" "$2" "$3"\t"$4" "$5", "$6", "$7"\t"$8 }' > list.tsv
    mailpack compress list.tsv -o list.mpk --top 0

A row is then `Mr John Ashford→2 Haldale Road, Bradmingby, Kingsingbyshire→BR1 0AA`.

**Right:** the fields are name, address and postcode. README.md says that tabs may be between a
list's fields, and that its first row names them. That row has two tabs and no comma, and such a
list has no reason to quote a comma. With `/` for each comma, those fields are found, the house
numbers are coded by steps, and the archive takes 51,374 bytes.

**Seen:** exit 0, no warning, 82,055 bytes, and a tree of fields that the list doesn't have:

    field                  parent    by        rows  bytes alone   bytes
    name�address�postcode  -         values  20,001       78,245  78,245
    column 2               -         values  20,001          282     282
    column 3               column 2  values  20,001        3,753   3,491

`analyze` of `Name;Ort\nAnn;Bonn, Beuel\nBob;Kiel, Wik\n` likewise gives the fields `Name;Ort` and
`column 2`. So do rows like `Ashford, John;Haldale Road, 2;Bradmingby` under `name;street;town`, and
the same happens with bars.

### Bug 2. After a long added run, a list that isn't in street order loses rows of its base

    mailpack sample --rows 100000 --order shuffled > feb.csv
    sed 2,40001d feb.csv > jan.csv      # February is January, with 40,000 addresses added in front
    mailpack compress jan.csv -o jan.mpk -m 32M --quiet
    mailpack compress feb.csv -o feb.mpk -m 32M --base jan.mpk

**Right:** January's 60,000 addresses are matched, since all are there, unchanged and in order.
README.md says that a run that's added "may be many times as long" as the 2,500 rows that may be
dropped, and this is 16 times. With the same run added at the end, the archive takes 254,731 bytes.
In street order, a run of 160,000 in front does no harm.

**Seen:** "43,419 rows matched", and 548,592 bytes, which is more than the 531,444 with no base.
The loss begins at three or four times the 2,500: with 10,000 added it's 98,779 bytes, against
67,735 at the end. It happens in surname order too. At the default memory, with 700,000 of 1,000,000
added, 220,336 rows are matched of the 300,000 shared, in 5.3 MB against 4.4 MB.

### For the owner to decide
I saw each of these. README.md, NOTES.md or a claim allows or names it, but it could hurt a user.

1. **Repacking through a pipe can wipe an archive.** In
   `mailpack decompress feb.mpk | mailpack compress /dev/stdin -o feb.mpk`, with `--base` forgotten,
   the first run is refused. The second replaces feb.mpk with an archive of no rows, and the
   pipeline exits with 0. Should an empty input be allowed to replace an archive?
2. **`-o` replaces a base without a word.** After `compress feb.csv -o store/jan.mpk`, nothing that
   was packed against the old jan.mpk can be restored. Should replacing an archive take a flag?
3. **`2>>` can still spoil an input.** `decompress feb.mpk 2>> feb.mpk` adds its refusal to a good
   archive, which is then refused as damaged. `decompress X --base store 2>> store/jan.mpk` does the
   same to the base, if X is cut short in its first record, or if store/jan.mpk is a link that leads
   out of the folder. The last sits badly with rule 11 in NOTES.md.
4. **"Rows matched" can count many strangers.** Of 20,000 shuffled addresses, none of them in the
   base, 7,625 were "matched" at 32M. A list had 73,733 rows matched in a base of 60,001. Someone
   who reads that as the overlap of two jobs is misled.
5. **A link's own name is recorded.** Pack against latest.mpk, a link to jan.mpk, and later point it
   at mar.mpk. Then `--base store` fails although jan.mpk is there, and the message names only
   latest.mpk.
6. **A list that's rewritten during a run, with its size and time kept,** is archived as a mix of
   both versions, with exit 0.
7. **A killed `decompress -o` leaves plain addresses** in a hidden file, until that name is saved
   again. And without `-o`, a cut archive printed 994,903 of 1,000,001 rows before it exited with 1.

### Tried, and found right
- Folders: 40 odd names for a base, among them Latin-1, a line feed and 255 bytes. Also `.`, `..`,
  `/`, extra slashes, links, a missing folder, a piped archive, and `-o` into the folder.
- 381 drawn pairs of lists, packed and restored from a folder at mixed limits. They had stray
  quotes, every line end, 60 columns, rows around 64 KiB and empty lists. About half then had the
  archive or base cut or a bit flipped, and each of those was refused with 1 and no output.
- A piped list of 4.5 GB, alone and with a base, which took at most 82 MiB of the 256.
- Each of seven kinds of list against each as its base, at 32M, which took at most 18 MiB.
- Dropped, added and moved runs in street order, at the limits that README.md gives for 32M.
- Ctrl-C, SIGTERM and SIGHUP to a whole pipeline, `nohup`, two saves of one name at once, a full or
  closed standard output, and `--memory` from 0 to 8000000T.

I didn't try files that the user may not read, since the review ran as root.

## 2027-01-08, of commit e143307

This looked where the review above didn't. The code is the same, so its bugs and questions still
stand, and the numbers here go on from its own. There are three more bugs. None loses data.

### Bug 3. A private list that's shared with one colleague gets an archive that its whole group can read

    umask 022
    mailpack sample --rows 20000 > list.csv
    chmod 600 list.csv
    setfacl -m u:1001:r list.csv        # or, without setfacl, the next three lines
    python3 -c 'import os, struct; os.setxattr("list.csv", "system.posix_acl_access",
      struct.pack("<I" + "HHi" * 5, 2,
        1, 6, -1,  2, 4, 1001,  4, 0, -1,  16, 4, -1,  32, 0, -1))'
    mailpack compress list.csv -o list.mpk --quiet

Only the owner and user 1001 may read the list. Its group may not, although `ls` shows `-rw-r-----+`.

**Right:** the group can't read the archive. README.md says that a new file gets no permission "that
its input or its base denies to the group or to others, so a private list gets a private archive".
Rule 9 in NOTES.md and the claims speak only of modes, so they allow this.

**Seen:** exit 0, and list.mpk has mode 0640 and no access list. As a member of the group, and not
the owner of either file, I was refused by `cat list.csv`, and got the addresses from
`mailpack decompress list.mpk`. `decompress -o` from such an archive gives 0640 too, and so does
packing against such a base.

### Bug 4. Last columns that few rows fill are left out of the report, and another field is blamed

    mailpack sample --rows 20000 | awk '
      NR == 1 { print $0 ",company,phone"; next }
      NR % 20 == 0 { print $0 ",Firm " NR ",0113 " NR * 7919 % 1000000; next }
      { print }' > list.csv
    mailpack compress list.csv -o list.mpk --top 2

One address in twenty is a firm's, and the others leave off their two blanks.

**Right:** there are ten fields. README.md says that the first row names them, and 11 of the first
200 rows have all ten. With `,,` added to the short rows, postcode takes 911 bytes, company 737 and
phone 1,510, and line 20 is "mostly phone".

**Seen:** exit 0, no warning, and eight fields. Postcode is said to take 5,929 bytes, and line 20 is
listed first, as "mostly postcode", though it has the same postcode as its neighbors. The archive
takes 49,931 bytes against 47,164.

### Bug 5. Long names are cut until the tree can't be read

    (printf 'Обращение,Имя,Фамилия'; printf ',Адрес получателя: %s' дом улица город область индекс
     echo; mailpack sample --rows 20000 | tail -n +2) > list.csv
    mailpack compress list.csv -o list.mpk --top 1

**Right:** the report says which field predicts which, by names that can be told apart. Neither
README.md nor NOTES.md gives a limit for a name, and these have at most 25 characters.

**Seen:** five fields have one name, with no mark that it's cut, and three seem to be their own
parents. English names that share their first 32 bytes do the same, such as "Constituent Preferred
Mailing Address town" and "… county".

    field              parent             by        rows  bytes alone   bytes
    Адрес получателя:  Адрес получателя:  steps   20,001        2,744   2,133
    Адрес получателя:  -                  values  20,001        1,885   1,885
    Адрес получателя:  -                  values  20,001          310     310
    Адрес получателя:  Адрес получателя:  values  20,001          523     461
    Адрес получателя:  Адрес получателя:  values  20,001        1,933   1,193

### For the owner to decide
I saw each of these. The sizes are of lists made from `sample --rows 20000`, which itself takes
45,164 bytes.

8. **A list that's replaced during a run goes unnoticed.** After `sed -i` on the list, `compress`
   exited with 0 and had archived the old version. A base that's replaced gives 3, and README.md says
   3 if "an input changes". Should a list do the same?
9. **Line breaks inside quotes can outvote the rows' own.** Rows that end in line feeds, each with a
   quoted address of three lines that carriage returns divide, were reported as 46 rows and took
   105,145 bytes. Rows that end in CR CR LF, as Python can write on Windows, are a tie that the byte
   at 64 KiB settles: 2 lists of 150 had their rows and line numbers doubled. Both follow your rule.
10. **Ditto marks swallow addresses.** A cell that's just `"` opens a quote, and the next one closes
    it. With 782 of them for streets, the report had 9,859 rows, and the archive took 73,043 bytes.
11. **A blank line counts as an address.** One at the end of the list is its costliest address, at
    137.4 bits, "mostly forename". If most of the first 200 rows are blank, as with five addresses
    and seven blank lines, semicolons aren't found. A first line that's blank, or is Excel's `sep=;`,
    is taken for the header, and the real header is then the costliest address.
12. **Columns after the 48th gain little, and the report doesn't name them.** Behind 50 blank
    columns, the addresses took 95,848 bytes, all charged to the 48th. bzip2 takes 98,129.
13. **Ctrl-\ leaves plain addresses** in `decompress -o`'s hidden file, 33 MB of them in my trial.
    NOTES.md names only SIGKILL, a second Ctrl-C, a timeout and a power cut as leaving that file.
14. **Two ways of handing over a file are refused with 3:** `-o` into a drop folder that may be
    written but not listed (mode 0300), and `/dev/stdin` when that's a socket.

### Tried, and found right
- Files and folders that may not be read or written, by giving up root's right to ignore modes. An
  unreadable base gives 3, and an archive that stands alone is restored beside a closed folder. A
  read-only output isn't replaced, and a replaced one keeps its owner, group and access list.
- 128 repeat jobs at 32M, in street, shuffled, surname and postcode order, with rows dropped, moved,
  doubled and added all along. All came back exactly, and within README.md's limits the count of
  matched rows was at least 99% of the rows that the lists share.
- 6,000 forged archives with their CRCs mended, and 339 with whole blocks dropped, repeated or
  swapped. None gave a panic, a hang or other addresses.
- Memory above the tested limits: four awkward lists at 1G, and 6 million addresses at 4G, alone and
  with a base. None took half of its limit. 100,000 rows of 48 columns took 9 seconds.
- Round trips of 27 kinds of export, among them fully quoted with a byte order mark, padded, spaced
  after each comma, and with addresses of several lines. Also an archive of an archive.
- Ctrl-C and SIGTERM in a list's only block and while a base is checked, an archive overwritten
  while it's restored, a file size limit, named and non-blocking pipes, and `-o` as a descriptor.
- The listed bits add up to the table's bytes, less a few for each field, with a base and without.
