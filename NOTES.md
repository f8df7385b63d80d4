# Notes

## Open questions about the spec
- **What does the app's table look like?** The spec gives no format, so it's a JSON object from
  path to path, in aliases.json at the top of the output. It's there even when it's empty.
- **What does the size limit measure?** Here it's the sum of the files' lengths, the table's
  included. It doesn't count disk blocks, or the packaging tool's headers and compression.
- **Does "every path" include those with `..` in them?** Here it doesn't. After a link, `..` leads
  to the parent of the link's target, which no plain tree can imitate.
- **May a link lead out of the source?** Only into a folder that the user names. Otherwise the run
  is refused, since following the link could ship a private file and dropping it would lose a path.
- **Should the number of files have a limit too?** Here only bytes do. So repeats of empty files
  and folders are always copied, and a blowup of those is refused for lack of room, at any limit.
- **Is a folder a repeat if it just has the same links as another?** Here it isn't. A language
  folder with a link to each picture takes an alias for each, where one for the folder could do.
- **Should aliases point to the shortest path?** Here they don't, so a limit can be refused that
  shorter targets would just meet. Those would move more files from where the source has them.
- **Should a copy keep its group?** Here it gets the group of whoever runs the program, as with
  `cp`. So a file that only one group may read becomes readable by that other group.

## Rules that must always hold
1. Every path that reached a file before gives the same bytes afterward, directly or through the
   table.
2. The bytes, files and folders that were predicted are exactly those that get written.
3. A path that the app needs at startup is a real file, which opens without the table.
4. The output is never over the size limit, and its table is no longer than that takes.
5. The output has only plain files and folders, and no loop makes a run go on forever.
6. The output appears whole or not at all, and nothing that was already on the disk is changed.

## Other rules
- Hard links are repeats, as symbolic links are. Separate files with the same bytes aren't.
- A dangling link, a circle of links, a pipe, a socket or a device is reported and left out. A file
  or a folder that can't be read fails the run.
- Every link that's on a loop is reported. A repeat that's on a loop, or leads to one, is always
  aliased, and a startup folder that has a loop in it is refused.
- An alias points to a path that startup makes real if there is one, and otherwise to where the
  source stores its file or folder. So a real folder of the source can become an alias. If startup
  makes a folder real in several places, the target is the one that needs the fewest aliases inside.
- "Fewest aliases" and "smallest output" take those targets as given, and alias a repeat as a whole.
  Other targets, or an alias for just a part of a repeat, might have shorter paths.
- A repeat that's no larger than its line in the table is always copied.
- The counts of the output include its top folder and the table's file.
- A write is refused if the disk lacks the bytes or the inodes for it, if the output exists, or if
  it would be inside the source, or inside an outside folder that the source's links reach.
- A source with its own aliases.json at the top is refused. A write fails if the source has a name
  like .partial-tree-of-NAME anywhere, since that marks an unfinished write.
- A write that's killed outright leaves .partial-tree-of-NAME beside the output, until the next
  write to that name. Ctrl-C, SIGTERM and SIGHUP leave nothing, however long removing it takes. A
  second Ctrl-C kills the write outright.
- A copy stays executable or private if its original is, and a private source gives a private output.
  A folder that others may list but not enter counts as private. So does all that's in a private
  folder, unless it has a hard link in an open one, or that folder is above the source. Owners,
  groups, times and attributes aren't kept.
- In the table, a byte B of a name that isn't UTF-8 is written as the character U+10FE00 + B.
- A file's own absolute path has to fit the system's 4,095 bytes. Paths of the output can be longer.
