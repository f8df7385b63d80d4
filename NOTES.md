# Notes

There's no open question about the spec.

## Rules that must always hold
1. Every path that reached a file before gives the same bytes afterward, directly or through the
   table. That leaves out paths with `..` in them.
2. The bytes, files and folders that were predicted are exactly those that get written.
3. Every path in every startup list is a real file, which opens without the table.
4. The output is never over the size limit, and its table is no longer than that takes. With
   `--fallbacks` the table needn't be the shortest, but a request that's met without the option is
   met with it, in no more lines, whatever the other options.
5. The output has only plain files and folders, and no loop makes a run go on forever.
6. The output appears whole or not at all, and nothing that was already on the disk is changed.
7. A path that reached nothing before reaches nothing afterward, unless it reaches the table's file.
8. An access list opens no copy to the group.
9. The table takes no file from someone who could read its copy.

## Other rules
These are the ones that neither SPEC.md nor README.md gives.

### The source
- Hard links are repeats, as symbolic links are. Separate files with the same bytes aren't.
- A dangling link, a circle of links, a pipe, a socket or a device is reported and left out.
- Every link that's on a loop is reported. A repeat that's on a loop, or leads to one, is never
  copied, and a startup folder that has a loop in it is refused.
- A folder that can't be read fails both `plan` and `write`. With a file that can't be read, `plan`
  passes, and `write` fails and leaves nothing behind.
- A source with its own aliases.json at the top is refused.
- A file's own absolute path has to fit the system's 4,095 bytes. Paths of the output can be longer.

### Sizes and the limit
- The counts of the output include its top folder and the table's file.
- The limit doesn't count disk blocks, or the packaging tool's headers and compression.
- A refusal for size gives the smallest output's size, private folders aside. With `--fallbacks`,
  that's the smallest limit that succeeds with the option, unless rule 9 refuses that one.

### The table and its aliases
- The table is written even when it's empty. In it, a byte B of a name that isn't UTF-8 is written
  as the character U+10FE00 + B.
- An alias points to its *target*. That's a path that startup makes real if there is one, and
  otherwise where the source stores the file or folder. So a real folder of the source can become an
  alias. If startup makes a folder real in several places, the target is the one that needs the
  fewest aliases inside.
- "Fewest aliases" and "smallest output" take those targets as given, and alias a repeat as a whole.
  So a limit can be refused that shorter targets, or an alias for a part of a repeat, would just
  meet.
- A repeat that's no larger than its line in the table is always copied, unless its folder falls
  back on another.

### With `--fallbacks` and a limit
- A folder that never ends matches only itself. Matching folders count as one folder, which the
  source stores where it stores the most of their files.
- A folder may fall back only on the other folder that holds the most of its entries' targets under
  the same names, the first in byte order on a tie. So a folder of links isn't fallen back on,
  unless startup makes its files real. A folder that startup makes real in several places counts as
  one.
- A folder that others fall back on has no fallback itself.
- A name that falls back isn't written, unless startup or another line needs it there.
- Nothing is aliased or falls back that the limit doesn't need. No folder keeps aliases that its
  fallback would replace with fewer lines within the limit, even those that only loops need, however
  high the limit is. Of two tables that are as long, the one with fewer fallbacks is preferred.
- If that plan is refused, or has more lines than the plan without the option, then the plan without
  the option is used as it is.

### With `--release`
- The other lines are chosen for what the entry leaves of the limit.
- The request is refused just if the entry would break rule 1 or 7 in that plan. So it's met if
  `version` and NAME are the same real file or folder, or if there's no `version` and NAME isn't
  written. No other choice of aliases is tried, except as rule 4 requires, and no files' bytes are
  compared.
- No key is written twice. If another line would have the key `version`, the entry takes its place.
  A `null` that's replaced costs nothing. A line for the source's own `version` is still priced
  when the lines are chosen, so such a source may get more aliases than its limit needs.

### Who may read a copy
- A copy stays executable or private if its original is, and a copy of a matching folder keeps its
  own mode. A folder that others may list but not enter counts as private. So does all that's in a
  private folder, unless it has a hard link in an open one, or that folder is above the source.
- The output is open to the group or others only if they may both list and enter the source's top.
  So a source whose top is 711 gives a wholly private output, with folders of 700 and plain files of
  600. A folder of 711 further down stays so.
- Owners, groups, times and other attributes aren't kept. A copy gets the group that any new file
  there would, as with `cp`. That's the group of the output's parent if that folder has the setgid
  bit, and otherwise of whoever runs the program.
- A folder's access list limits the group for what's inside it too. A folder that the run may pass
  through but not read can't be asked for its list, so it counts as having one.
- Rule 9 goes by the modes that the copies are given, whatever the umask is. Only the path that a
  lookup ends at counts, and not those that it passes through. A startup path can't be taken, since
  it's opened directly. The error names up to five aliased paths, each with its private folder.

### Writing
- A write is refused if the output exists, or if it would be inside the source, or inside an outside
  folder that the source's links reach.
- It's also refused if the disk lacks the bytes or the inodes for it. Nothing else limits the number
  of files, so that's what stops a blowup of empty files and folders, at any limit.
- A write that's killed outright leaves .partial-tree-of-NAME beside the output, until the next
  write to that name. So a write fails if the source has a name like that anywhere.
- Ctrl-C, SIGTERM and SIGHUP leave nothing, however long removing it takes. A second Ctrl-C kills
  the write outright.

### Speed
- With `--fallbacks`, 22 languages that link singly to 20,000 pictures take at most about twice as
  long to plan as without it, and one startup path at most about doubles the time.
- **A known limit:** a startup path is slower than that if it leads into a shared folder of many
  thousands of links, and thousands of folders fall back on the one above that.
