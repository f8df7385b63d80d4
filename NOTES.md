# Notes

## Open questions about the spec
- **Should a refusal for size give a limit whose table is safe?** It gives the smallest output's
  size. A request with that limit is still refused if its table would break rule 9. Finding the
  smallest safe one would mean trying other aliases.

## Rules that must always hold
1. Every path that reached a file before gives the same bytes afterward, directly or through the
   table.
2. The bytes, files and folders that were predicted are exactly those that get written.
3. Every path in every startup list is a real file, which opens without the table.
4. The output is never over the size limit, and its table is no longer than that takes. With
   `--fallbacks` the table needn't be the shortest, but a request that's met without the option is
   met with it, in no more lines, whatever the other options.
5. The output has only plain files and folders, and no loop makes a run go on forever.
6. The output appears whole or not at all, and nothing that was already on the disk is changed.
7. A path that reached nothing before reaches nothing afterward, unless it reaches the table's file.
8. An access list opens no copy to the group.
9. The table takes no file from someone who could read its copy.

## Other rules
These were open questions, and the owner has settled them:
- The table is a JSON object, in aliases.json at the top of the output, even when it's empty.
- The limit is on the sum of the files' lengths, the table's included. It doesn't count disk blocks,
  or the packaging tool's headers and compression.
- "Every path" leaves out those with `..` in them.
- A link may lead out of the source only into a folder that the user names. Otherwise the run is
  refused.
- The number of files has no limit. So a blowup of empty files and folders is refused for lack of
  room, at any limit.
- Aliases don't point to the shortest path, so a limit can be refused that shorter targets would
  just meet.
- A copy gets the group that any new file there would, as with `cp`. That's the group of the
  output's parent if that folder has the setgid bit, and otherwise of whoever runs the program.
- A folder that just has the same links as another is a repeat only with `--fallbacks`.
- An entry's "target", when a folder picks the one to fall back on, is the path that its alias would
  point to. So a folder of links isn't fallen back on, unless startup makes its files real. A folder
  that startup makes real in several places counts as one.
- A fallback replaces aliases that only loops need if that takes fewer lines, however high the limit
  is. With no limit, it doesn't.
- The release's key is `version`, though the lookup reads that entry as an alias. A request in which
  it would break rule 1 or 7 is refused.

With `--fallbacks` and a limit:
- Two folders match if they have the same names, each leading to the same file or to matching
  folders. One that never ends matches only itself. Matching folders count as one folder, which the
  source stores where it stores the most of their files. A copy of one keeps its own mode.
- A folder may fall back only on the other folder that holds the most of its entries' targets under
  the same names, the first in byte order on a tie. One that others fall back on has no fallback.
- Each name that differs has a line: an alias, its own path, or `null`. The others aren't written,
  unless startup or another line needs them there.
- Nothing is aliased or falls back that the limit doesn't need, and no folder keeps aliases that its
  fallback would replace with fewer lines within the limit. Of two tables that are as long, the one
  with fewer fallbacks is preferred.
- If that plan is refused, or has more lines than the plan without the option, then the plan without
  the option is used as it is.
- A refusal gives the smallest limit that succeeds with the option, unless rule 9 refuses that one.
- 22 languages that link singly to 20,000 pictures take at most about twice as long to plan.
- One startup path at most about doubles the time. The exception is a path into a shared folder of
  many thousands of links, where thousands of folders fall back on the one above that.

With `--release`:
- The table's first entry is `"version": NAME`. It counts toward the bytes and the limit, but not as
  aliased. The other lines are chosen for what it leaves of the limit.
- The request is refused just if the entry would break rule 1 or 7 in that plan. So it's met if
  `version` and NAME are the same real file or folder, or if there's no `version` and NAME isn't
  written. No other choice of aliases is tried, except as rule 4 requires, and no files' bytes are
  compared.
- No key is written twice. If another line would have the key `version`, the entry takes its place.
  A `null` that's replaced costs nothing. A line for the source's own `version` is still priced
  when the lines are chosen, so such a source may get more aliases than its limit needs.
- A write that fails after its prediction has been printed has shown the `version:` line too.

The rest:
- Hard links are repeats, as symbolic links are. Separate files with the same bytes aren't.
- A dangling link, a circle of links, a pipe, a socket or a device is reported and left out. A file
  or a folder that can't be read fails the run.
- Every link that's on a loop is reported. A repeat that's on a loop, or leads to one, is never
  copied, and a startup folder that has a loop in it is refused.
- An alias points to a path that startup makes real if there is one, and otherwise to where the
  source stores its file or folder. So a real folder of the source can become an alias. If startup
  makes a folder real in several places, the target is the one that needs the fewest aliases inside.
- "Fewest aliases" and "smallest output" take those targets as given, and alias a repeat as a whole.
  Other targets, or an alias for just a part of a repeat, might have shorter paths.
- A repeat that's no larger than its line in the table is always copied, unless its folder falls
  back on another.
- The counts of the output include its top folder and the table's file.
- A write is refused if the disk lacks the bytes or the inodes for it, if the output exists, or if
  it would be inside the source, or inside an outside folder that the source's links reach.
- A source with its own aliases.json at the top is refused. A write fails if the source has a name
  like .partial-tree-of-NAME anywhere, since that marks an unfinished write.
- A write that's killed outright leaves .partial-tree-of-NAME beside the output, until the next
  write to that name. Ctrl-C, SIGTERM and SIGHUP leave nothing, however long removing it takes. A
  second Ctrl-C kills the write outright.
- A copy stays executable or private if its original is, and a private source gives a private output.
  A folder that others may list but not enter counts as private. So does all that's in a private
  folder, unless it has a hard link in an open one, or that folder is above the source. Owners,
  groups, times, access lists and other attributes aren't kept.
- Where a file or folder has an access list, its group counts as having only those of its rights
  that others have too, also for what's inside it. A folder that the run may pass through but not
  read can't be asked for its list, so it counts as having one.
- Rule 9 goes by the modes that the copies are given, whatever the umask is. Only the path that a
  lookup ends at counts, and not those that it passes through. A startup path can't be taken, since
  it's opened directly. The error names up to five aliased paths, each with its private folder.
- In the table, a byte B of a name that isn't UTF-8 is written as the character U+10FE00 + B.
- A file's own absolute path has to fit the system's 4,095 bytes. Paths of the output can be longer.
