# Reviews

## 2027-01-09, after `--release` (5ef7ed8)

**No bug found.** There are some cases below for the owner to decide.

Tried, with the built program:
- About 2,000 random trees on disk, with loops, hard links, near copies of folders, startup lists
  and the names `version` and `4.2.0`, with and without `--fallbacks` and `--release`. Each smallest
  limit was met, and one byte less wasn't. `--fallbacks` never took more lines. The written copies
  had the predicted counts, and lost and gained no path.
- Odd sizes, release names, file names, modes and startup lists. Outputs that exist or are inside
  the source, also through a link. A copy as the source, and `find` on a table that's cut short.
- During a write: a second writer, four signals, nohup, a failing write, and a file that's
  rewritten, replaced or cut short. The output was always whole or missing.
- Seventeen shapes of large tree, with up to 200,000 paths stored. Each was planned in under 9 s.
  Writing 220,000 files took 13 s, and a tree 1,500 folders deep was copied too.
- Not tried: a user other than root, so nothing was unreadable.

### For the owner to decide
1. **Should a second `--startup` be refused, or added to the first?** Today it replaces the first,
   with no warning. In README.md's first example, put hi/pictures/logo.png in the list a, and
   ta/pictures/logo.png in b. `write app out --limit 60KB --startup a --startup b` exits with 0, but
   out/hi/pictures/logo.png doesn't exist, so the app would miss it at startup. It isn't listed as a
   bug only because the last value wins for `--limit` and `--release` too, and only `--outside` is
   described as repeatable.
2. **A source with a `version` file at its top can't use `--release`.** That's the open question in
   NOTES.md. Whether a request clashes can also depend on the limit, which is harder to foresee:
   - With cur/a of 5,000 bytes and the link `4.2.0 -> cur`, `--release 4.2.0` is met at
     `--limit 6000`, and refused at `--limit 20000`.
   - With 4.2.0/a and 4.2.0/b of 5,000 bytes each, the link `version -> 4.2.0` and the startup path
     version/a, it's met at `--limit 20100`. At 15100 it's refused as a clash, and no smallest limit
     is given. README.md calls "a `version` that links to a real `4.2.0`" fine, which holds only
     while `4.2.0` is real in the copy.
3. **With `version -> 4.2.0`, the table can be longer than the limit needs,** as NOTES.md says. Give
   4.2.0 5,000 bytes and a 100, and add the link `b -> a`. `--release 4.2.0 --limit 5223` aliases b,
   though `--limit 5243` gives an output of 5,223 bytes with nothing aliased.
4. **An open path can be aliased into a private folder.** Say draft (mode 700) and hi (755) both
   link to the same three of shared's four files, of 1,000 bytes each. `--fallbacks --limit 7100`
   gives `hi -> draft`, and draft stays 700, so other users can no longer read hi's files. A startup
   path in draft does the same to a file of shared, without the option. The table is open to all
   (644), and shows the aliased names that are in private folders.
5. **A private folder above the source doesn't keep its files private,** as NOTES.md says. With home
   at 700, home/key at 644 and the link `home/app/key -> ../key`,
   `write home/app out --outside home` makes out/key readable by everyone.
6. **Startup paths through many links to one large folder take gigabytes.** With 20,000 pictures,
   1,000 links to their folder and one startup picture through each link, `plan --limit 3MB` took
   9 s and 3.4 GB. With `--fallbacks` it took 32 s and 8.5 GB.
7. **A file that's added to the source during a write is left out,** with no warning and exit code 0.

## 2027-01-09, a second look (58328fa)

**Two bugs,** both with `--fallbacks`. Neither loses a path or goes over a limit.

Tried, with the built program, where the first review didn't look:
- About 2,800 random trees, each at up to 54 limits, with and without `--fallbacks`, and half of them
  with `--release`. Every limit below a refusal's smallest gave that same number, and every one above
  was met or clashed. None panicked. In 104 trees a higher limit took 2 to 7 more lines, as NOTES.md
  allows.
- Twelve shapes of large tree, with up to 1.3 million paths stored, at several limits each. They had
  hard-linked snapshots, a package store with loops, and pictures that are outside the source.
- Unreadable files and folders, as root without its right to ignore modes. Also umasks, access lists,
  a 4.7 GB file, and 1,200 nested folders with only 64 open files allowed.
- Chains of 45 links, a link to the source's parent, a source named like an unfinished write, a report
  that's sent into the source or to a full disk, and startup lists from a pipe or in the wrong format.

### Bugs
1. **One startup path can make `--fallbacks` take minutes to plan.** This makes 22 languages that link
   singly to 20,000 pictures, from a folder for each product:

       import os
       def make(path, size):
           os.makedirs(os.path.dirname(path), exist_ok=True)
           with open(path, "wb") as file: file.truncate(size)
       for k in range(20000): make(f"app/shared/pictures/p{k}", 5000)
       for k in range(10): make(f"app/shared/font{k}", 9_000_000)
       for l in range(22):
           for k in range(20000):
               make(f"app/l{l}/products/{k}/text", 100)
               os.symlink(f"../../../shared/pictures/p{k}", f"app/l{l}/products/{k}/p{k}")
           for name in os.listdir("app/shared"): os.symlink(f"../shared/{name}", f"app/l{l}/{name}")
       with open("list", "w") as file: file.write("l0/pictures/p0\n")

   `plan app --limit 2500MB --startup list` takes 20 s. With `--fallbacks` it should take at most
   about twice that, as NOTES.md says of 22 languages and 20,000 pictures. **It took 160 s.** Without
   the startup list, or at `--limit 2600MB`, it took 22 s. The released build is much the same (142 s
   against 17 s).

   The extra time grows as the pictures times the product folders. Take the products out of the
   languages, as app/products/K with just its link, and give each language one file of its own.
   With 20,000 of each and `--limit 350MB`, it took 6 s against 0.7 s. With 100,000 of each and
   `--limit 1100MB`, it took **146 s against 3 s.**
2. **With `--release`, `--fallbacks` can make the table longer.** Give shared the files a to h, of 10
   bytes each, and let hi link to each. Add a file 4.2.0 of 100 bytes, and the link
   `version -> 4.2.0`. `plan app --release 4.2.0 --limit 283` gives 283 bytes and 0 aliased. With
   `--fallbacks` it should alias nothing too, since rule 4 and README.md both say that the table is
   never longer than without the option. **It gave `alias: hi -> shared`, 219 bytes and 1 aliased.**
   A random tree with such a link got 6 lines against 2. NOTES.md allows this source more aliases
   than its limit needs (case 3 above), but not more than it gets without the option.

### For the owner to decide
The seven cases above are still open.

8. **Adding `--fallbacks` can turn a request that's met into a clash.** Give shared the files a to h,
   of 1,000 bytes each, and let hi link to each. Add a file cur of 100 bytes, and the link
   `4.2.0 -> cur`. `plan app --release 4.2.0 --limit 8320` is met, and with `--fallbacks` it's
   refused. NOTES.md says both that a limit that's met without the option is met with it, and that
   no other choice of aliases is tried after a clash. One of the two needs an exception.
9. **A copy can be open to a group that couldn't read its original.** A file of mode 600 with an
   access list that lets one other user read it is copied as a plain 640, as `cp` does. And if the
   output's parent has the setgid bit, the copy gets that folder's group, and not the group of
   whoever runs the program, which is what NOTES.md says.
10. **A source whose top is 711 gives a wholly private output,** with folders of 700 and files of 600,
    though anyone could open the source's files by their paths. A folder of 711 further down stays so.
11. **`plan` passes a source with an unreadable file,** with exit code 0. Only `write` fails, and it
    leaves nothing behind.
12. **If the 22 languages use hard links, `--fallbacks` takes about three times as long to plan,** and
    not twice. That's only 2.8 s against 0.9 s.
13. **A long chain of outside folders takes gigabytes.** With 5,000 folders of ten files, each with a
    link `previous` to the one before, and a source that links to the last, `plan` took 2.6 GB. With
    `--fallbacks` and a limit it took 5.2 GB.
