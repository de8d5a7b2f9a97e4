# Notes

## Rules that must always hold
1. I get my list back byte for byte: spelling, blanks, order, duplicates and unusual towns. If its archive needs a base, that holds with the right base, whether I name it or a folder has it under its recorded name.
2. I never get other addresses. A damaged or incomplete archive is refused, and so is a missing, wrong or damaged base.
3. An archive that I made years ago can still be read.
4. A field gets a parent, or draws on the base, only when that lowers its measured cost.
5. No field depends on itself, directly or through others, so every archive can be read.
6. The addresses that are listed as costliest are the ones that cost the most.
7. A run stays within the memory that I allow it, however long the list or its base is.
8. A run never changes its input or its base, named or found in a folder, through `-o`, standard output or standard error. Nor does it add a message on standard error to any archive.
9. A run never leaves a half-written output file, and an empty list, whether it's packed or restored, never replaces a file that has anything in it.
10. A new output file's mode never gives the group or others a permission that either input's mode denies them, even while it's being written. If either input has an access list, it gives them nothing.

## Other rules

### Reading a list
- Any file is accepted as a list, even if it isn't delimited text.
- The layout is found within the first 64 KiB, and `--no-header` makes no difference to it.
- If the first row has just one of the four delimiters outside quoted cells, and more than half of the first 200 rows, counting that one, have exactly as many of it, then that's the delimiter. Otherwise it's the one that a typical row has most of. Until it's chosen, a quoted cell may begin or end at any of the four.
- There are at least as many columns as the first row has cells, up to 48, so other rows may leave off blanks at their ends. But a list that's just one row, and ends in a delimiter with no line end, has no column after that delimiter.
- Rows end in a line feed, with or without a carriage return. But if the first 64 KiB has more carriage returns that no line feed follows than it has line feeds, then carriage returns end the rows and count the lines throughout, and a line feed is an ordinary byte.
- That count goes by bytes, even inside quotes and in UTF-16. A carriage return at the very end of the 64 KiB isn't lone if the next byte is a line feed. Rows that end in CR CR LF are a tie, which that last byte may settle, and then their lines are counted twice.
- A row goes on as another after 64 KiB, which only affects the size and the report.

### Packing, and the report
- The same list and limit always give the same archive, on any number of cores. With a base, that takes the same base list and file name too.
- Each block has its own tree, so the report may have several lines for one field. Any saving earns a parent, even one byte.
- A field is coded by steps when that measures cheaper, even if its numbers share a column with the street, as in "12 Mill Lane". It isn't tried for free text, whose distinct cells, less their numbers, take over 32 bytes a row.
- A block that wouldn't shrink is stored as it is. The report still shows what coding it would have cost.
- An address costs the bits of its own choices, those that say which row of the base it matches, and an equal share of the spelling of each value that it has. Of two that cost the same, the earlier is listed first.
- The report counts the header as a row, among the matched rows too. It shows an address's first 120 bytes, with each tab as `→` and any other control character as U+FFFD. A tab in a field's name is U+FFFD too.
- The first table of `analyze` leaves the base out.
- If the limit is too low for a block of an archive or of its base, the run exits with 1, and says which of them needs how much.

### Files and streams
- A list has changed if its size or its modification time has, and then nothing is saved.
- The report is printed after the archive is saved, so an exit code of 3 for a lost report leaves a good archive.
- An empty list may be saved under a new name, or over an empty file. If it's refused, no report is printed.
- At Ctrl-C, SIGTERM or SIGHUP, a run with `-o` finishes its block, removes its unfinished file and ends by that signal. If that takes over a minute, the file may stay.
- A run whose standard output is its input or its base is refused even if it would print nothing.
- A run whose standard error is a regular file that's its input or its base, or that begins with `MLDC` as every archive does, exits with 2 and writes nothing at all, even if it had nothing to say. So do `sample` and `--help`, if it's an archive.
- A new output has the usual permissions, less those that rule 10 takes away. The input's mode and access list are read once, before anything is written. The mode of an input that isn't a regular file denies nothing, but a named pipe's access list counts.
- If an old output is removed just as it's about to be replaced, the new one gets mode 0600.

### A base
- A base has changed if its size, its modification time or its list has, or if its name no longer leads to the same file.
- An archive that stands alone is restored without reading `--base`, which then doesn't narrow a new output's mode. It still can't be `-o`, standard output or standard error, and the run exits with 3 if the system can't say which file it is, as in a closed folder.
- The name that's recorded is the last part of the path as it was typed.
- With a base, blocks are a third of their usual size. A row that has moved is found by a cell that few rows in between have, such as a postcode.
- The base's list is cut into rows and fields as the new list is, so one with another delimiter, or with lone carriage returns for line feeds, gains nothing.
- A block draws on the base only if that saves more than it takes to say which rows match. Its matched rows are counted either way.

### A folder of bases
- The file that's found is the base for every rule, and the folder's own mode doesn't count. If the archive stands alone, or its recorded name can't be read, no file in the folder is its base.
- If the folder has nothing of the recorded name, the message says what the base was named. The same goes for a name that no file can have, such as `../jan.mpk` in a forged archive.
- A link is followed if it stays in the folder all the way. One that leaves and comes back leads out, and so does a full path that names the folder by neither its real path nor the one that was typed. The run then exits with 3, and says to name the link itself with `--base`.
- A link that leads to nothing can't be read, and gives 3. If it comes to no file by way of a relative name for the folder that's itself a link, it may be said to lead out.
- A link that leads out may get advice for programmers and "access is denied" instead, in two cases. One is that the folder may not be listed. The other is that the link is to a namesake, as from `--base jobs/store` to /backup/jobs/store/x.mpk, and both folders have that file.
