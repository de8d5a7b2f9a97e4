# Notes

## Open questions
- SPEC.md names no file format for a list. It's taken to be delimited text, such as CSV, with one address in each row. Any other file is accepted too, and comes back exactly.
- SPEC.md gives no figure for the memory limit. It's an option, and is taken to cover the whole process, for restoring a list as well as for compressing it.

## Rules that must always hold
1. I get my list back byte for byte: spelling, blanks, order, duplicates and unusual towns.
2. A field gets a parent only when that lowers its measured cost.
3. No field depends on itself, directly or through others, so every archive can be read.
4. A run stays within the memory that I allow it, however long the list is.
5. A damaged or incomplete archive is refused, and never passed off as my list.
6. A run that fails leaves my files as they were, and none overwrites its own input.
7. The addresses that are listed as costliest are the ones that cost the most.
