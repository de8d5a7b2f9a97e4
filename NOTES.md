# Notes

## Rules that must always hold
1. I get my list back byte for byte: spelling, blanks, order, duplicates and unusual towns. If its archive needs a base, that holds with the right base, whether I name it or a folder has it under its recorded name.
2. I never get other addresses. A damaged or incomplete archive is refused, and so is a missing, wrong or damaged base.
3. An archive that I made years ago can still be read.
4. A field gets a parent, or draws on the base, only when that lowers its measured cost.
5. No field depends on itself, directly or through others, so every archive can be read.
6. The addresses that are listed as costliest are the ones that cost the most.
7. A run stays within the memory that I allow it, however long the list or its base is.
8. A run never changes its input or its base, named or found in a folder, through `-o`, standard output or standard error. Nor does it add a message on standard error to any archive.
9. A run never leaves a half-written output file, and an empty list, whether it's packed or restored, never replaces a file that has anything in it.
10. A new output file's mode never gives the group or others a permission that either input's mode denies them, even while it's being written. If either input has an access list, it gives them nothing.

## Other rules
- A list is delimited text, but any other file is accepted too, and comes back exactly.
- The report is printed after the archive is saved, so an exit code of 3 for a lost report leaves a good archive.
- The input's mode and access list are read once, before anything is written. A named pipe's access list counts, although its mode doesn't. If an old output is removed just as it's about to be replaced, the new one gets mode 0600.
- A run whose list changes while it's read saves nothing.
- At Ctrl-C, SIGTERM or SIGHUP, a run with `-o` finishes its block, removes its unfinished file and ends by that signal. After a minute, a second Ctrl-C, SIGKILL or a power cut, a hidden `.NAME.*.saving~` may stay until the next save of NAME.
- A run whose standard output is its input is refused even if it would print nothing.
- A run whose standard error is its input, its base or an archive is refused even if it would say nothing, and so are `sample` and `--help` if it's an archive.
- Without `-o`, `decompress` prints each block once it's checked, so a damaged archive may print the start of its list before it's refused.
- An archive can be restored with the limit that it was made with. If the limit is too low for a block, the message says what that block needs.
- The same list and limit always give the same archive, on any number of cores. With a base, that takes the same base list and file name too.
- Each block has its own tree, so the report may have several lines for one field. Any saving earns a parent, even one byte.
- A field is coded by steps when that measures cheaper. It isn't tried for free text, whose distinct cells, less their numbers, take over 32 bytes a row.
- An address costs the bits of its own choices, and an equal share of the spelling of each value that it has. Of two that cost the same, the earlier is listed first.
- The report counts the header as a row, but never lists it as an address. It shows an address's first 120 bytes, with each tab as `→` and any other control character as U+FFFD. A tab in a field's name is U+FFFD too.
- A block that wouldn't shrink is stored as it is. The report still shows what coding it would have cost.
- While the delimiter is being chosen, a quoted cell may begin or end at any of the four.
- A list that's just one row, and ends in a delimiter with no line end, has no column after that delimiter.
- Lone carriage returns and line feeds are counted inside quotes too. A carriage return that's the last byte of the first 64 KiB isn't lone if the next byte is a line feed.
- The rule for carriage returns goes by bytes, so it covers a UTF-16 list too.
- Columns after the 48th stay in the 48th, and a row goes on as another after 64 KiB. Both only affect the size and the report.

## Other rules for a base
- A base has changed if its size, its modification time or its list has, or if its name no longer leads to the same file.
- If the system can't say which file `--base` is, as in a closed folder, the run exits with 3 even if the archive stands alone.
- A base that isn't read, because the archive stands alone, doesn't narrow a new output's mode. It still can't be `-o`, standard output or standard error.
- A base whose blocks need more memory than the limit is refused with 1, and the message says what the base needs.
- The name that's recorded is the last part of the path as it was typed, even if that's a link.
- The base's list is cut into rows and fields as the new list is, so one with another delimiter, or with lone carriage returns for line feeds, gains nothing.
- A block draws on the base only if that saves more than it takes to say which rows match. Its matched rows are counted either way, and the header counts as a row.
- An address also costs the bits that say which row it matches.
- "Bytes alone", and the first table of `analyze`, leave the base out.

## Other rules for a folder
- The file that's found is the base for every rule: it can't be `-o`, standard output or standard error, and its mode narrows a new output's. The folder's own mode doesn't count.
- If the archive stands alone, or its recorded name can't be read, no file in the folder is its base.
- A link is followed if it stays in the folder all the way. One that leaves and comes back leads out, and so does a full path that names the folder by neither its real path nor the one that was typed. One that leads to nothing can't be read, and gives 3. If it comes to no file by way of a relative name for the folder that's itself a link, it may be said to lead out.
- A recorded name that no file can have, such as `../jan.mpk` in a forged archive, is one that the folder has nothing of.
