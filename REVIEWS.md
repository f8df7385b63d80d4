# Reviews

## 2027-01-09, after `--release` (5ef7ed8)

**No bug found.** There are some cases below for the owner to decide.

Tried, with the built program:
- About 2,000 random trees on disk, with loops, hard links, near copies of folders, startup lists
  and the names `version` and `4.2.0`, with and without `--fallbacks` and `--release`. Each smallest
  limit was met, and one byte less wasn't. `--fallbacks` never took more lines. The written copies
  had the predicted counts, and lost and gained no path.
- Odd sizes, release names, file names, modes and startup lists. Outputs that exist or are inside
  the source, also through a link. A copy as the source, and `find` on a table that's cut short.
- During a write: a second writer, four signals, nohup, a failing write, and a file that's
  rewritten, replaced or cut short. The output was always whole or missing.
- Seventeen shapes of large tree, with up to 200,000 paths stored. Each was planned in under 9 s.
  Writing 220,000 files took 13 s, and a tree 1,500 folders deep was copied too.
- Not tried: a user other than root, so nothing was unreadable.

### For the owner to decide
1. **Should a second `--startup` be refused, or added to the first?** Today it replaces the first,
   with no warning. In README.md's first example, put hi/pictures/logo.png in the list a, and
   ta/pictures/logo.png in b. `write app out --limit 60KB --startup a --startup b` exits with 0, but
   out/hi/pictures/logo.png doesn't exist, so the app would miss it at startup. It isn't listed as a
   bug only because the last value wins for `--limit` and `--release` too, and only `--outside` is
   described as repeatable.
2. **A source with a `version` file at its top can't use `--release`.** That's the open question in
   NOTES.md. Whether a request clashes can also depend on the limit, which is harder to foresee:
   - With cur/a of 5,000 bytes and the link `4.2.0 -> cur`, `--release 4.2.0` is met at
     `--limit 6000`, and refused at `--limit 20000`.
   - With 4.2.0/a and 4.2.0/b of 5,000 bytes each, the link `version -> 4.2.0` and the startup path
     version/a, it's met at `--limit 20100`. At 15100 it's refused as a clash, and no smallest limit
     is given. README.md calls "a `version` that links to a real `4.2.0`" fine, which holds only
     while `4.2.0` is real in the copy.
3. **With `version -> 4.2.0`, the table can be longer than the limit needs,** as NOTES.md says. Give
   4.2.0 5,000 bytes and a 100, and add the link `b -> a`. `--release 4.2.0 --limit 5223` aliases b,
   though `--limit 5243` gives an output of 5,223 bytes with nothing aliased.
4. **An open path can be aliased into a private folder.** Say draft (mode 700) and hi (755) both
   link to the same three of shared's four files, of 1,000 bytes each. `--fallbacks --limit 7100`
   gives `hi -> draft`, and draft stays 700, so other users can no longer read hi's files. A startup
   path in draft does the same to a file of shared, without the option. The table is open to all
   (644), and shows the aliased names that are in private folders.
5. **A private folder above the source doesn't keep its files private,** as NOTES.md says. With home
   at 700, home/key at 644 and the link `home/app/key -> ../key`,
   `write home/app out --outside home` makes out/key readable by everyone.
6. **Startup paths through many links to one large folder take gigabytes.** With 20,000 pictures,
   1,000 links to their folder and one startup picture through each link, `plan --limit 3MB` took
   9 s and 3.4 GB. With `--fallbacks` it took 32 s and 8.5 GB.
7. **A file that's added to the source during a write is left out,** with no warning and exit code 0.
