# Notes

## Open questions about the spec
- **What does the app's table look like?** The spec gives no format, so it's a JSON object from
  path to path, in aliases.json at the top of the output. It's there even when it's empty.
- **What does the size limit measure?** Here it's the sum of the files' lengths, the table's
  included. It doesn't count disk blocks, or the packaging tool's headers and compression.
- **Does "every path" include those with `..` in them?** Here it doesn't. After a link, `..` leads
  to the parent of the link's target, which no plain tree can imitate.
- **May a link lead out of the source?** Only into a folder that the user names. Otherwise the run
  is refused, since following the link could ship a private file and dropping it would lose a path.

## Rules that must always hold
1. Every path that reached a file before gives the same bytes afterward, directly or through the
   table.
2. The bytes, files and folders that were predicted are exactly those that get written.
3. A path that the app needs at startup is a real file, which opens without the table.
4. The output is never over the size limit, and its table is no longer than that takes.
5. The output has only plain files and folders, and no loop makes a run go on forever.
6. The output appears whole or not at all, and nothing that was already on the disk is changed.
