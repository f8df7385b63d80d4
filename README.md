# plaincopy

Copies a tree that's full of links as plain files and folders, on Linux. It first works out how
large a full expansion would be, and which loops would never end. To meet a size limit, it replaces
the costliest repeats with lines in a small alias table, and keeps the startup paths real.

Build it with `stet release -o out/plaincopy`, and put out/ on your PATH.

## Try it

    mkdir -p app/pictures app/hi app/ta
    head -c 1000 /dev/zero > app/pictures/logo.png
    head -c 50000 /dev/zero > app/pictures/sale.png
    ln -s ../pictures app/hi/pictures
    ln -s ../pictures app/ta/pictures
    printf '%s\n' hi/pictures/logo.png ta/pictures/logo.png > startup.txt

    plaincopy plan app
    plaincopy write app plain --limit 60KB --startup startup.txt
    plaincopy find plain ta/pictures/sale.png

`plan` only predicts. `write` prints the same prediction, and then makes a new folder:

    source: 2 files, 4 folders, 51000 bytes, 2 links
    full expansion: 6 files, 6 folders, 153000 bytes
    alias: pictures -> hi/pictures
    alias: ta/pictures -> hi/pictures
    output: 4 files, 5 folders, 52060 bytes, 2 aliased

`find` prints where a path ended up, which here is hi/pictures/sale.png.

| Option of `plan` and `write` | Meaning |
|-|-|
| `--limit SIZE` | The most bytes that the output's files may add up to, with the table. 1KB is 1,000 and 1KiB is 1,024. If it can't be met, the error gives the smallest limit that can, private folders aside. With no limit, only repeats that would never end are aliased. |
| `--startup FILE` | The paths that have to be real, one on each line, from the top of the source. A folder stands for all that's in it. Empty lines and those that start with `#` are skipped. It can be repeated, and the lists then act as one, joined in order. |
| `--fallbacks` | Meets a limit in two more ways, which are described below. The app has to know the whole lookup. With no limit, it changes nothing. |
| `--release NAME` | Puts the release's name in the table, as described below. NAME has 1 to 64 ASCII letters, digits, dots and hyphens, and starts with a letter or a digit. |
| `--outside FOLDER` | Lets links lead into this folder too. It can be repeated. |

The exit code is 1 if the request can't be met or `find` finds nothing. It's 2 for a malformed
argument or path, for a second `--limit` or `--release`, or if something can't be read or written.

## Languages that link to each picture

A folder of links to single files takes an alias for each. `--fallbacks` makes such tables short:

- **Matching folders** have the same names, each leading to the same file or to matching folders.
  One can be aliased to the other.
- **A fallback** sends every name in a folder to the folder that holds the most of its targets.
  Only the names that differ need lines: an alias, the name's own path, or `null` if it's absent.

Say shared has the files a to h, of 1,000 bytes each. ta links to each. hi links to a to f, has its
own g, and no h. Then `plaincopy plan app --limit 9100 --fallbacks` ends with:

    fallback: hi -> shared
    own: hi/g
    absent: hi/h
    alias: ta -> shared
    output: 10 files, 3 folders, 9066 bytes, 4 aliased

Its table is:

    {
    "hi/": "shared",
    "hi/g": "hi/g",
    "hi/h": null,
    "ta": "shared"
    }

The table may not be the shortest possible. But a request that's met without the option is met with
it, in no more lines.

## Naming the release

With `--release 4.2.0`, the first example's report has `version: 4.2.0` after the full expansion,
and ends with `output: 4 files, 5 folders, 52080 bytes, 2 aliased`. Its table is:

    {
    "version": "4.2.0",
    "pictures": "hi/pictures",
    "ta/pictures": "hi/pictures"
    }

The entry always comes first, even if nothing is aliased. Its bytes count toward the output and the
limit, but it isn't counted as aliased.

To the lookup below, that entry is an alias from the path `version` to the path `4.2.0`. So the
request is refused if it would hide a `version` at the top of the source, or make `version` lead to
a `4.2.0` there. Rename that file or folder, or in the second case the release. Those names are fine
further down, and so is a `version` that links to a real `4.2.0`.

## Private folders

A copy is as private as its original, and no folder is opened up. So an alias that leads into a
private folder could keep the group or others from a file that they could read had it been copied.
`plan` and `write` refuse such a table, and name the aliased path and the private folder.

No other aliases are tried, except that `--fallbacks` uses the plan without the option if that one
is safe. So a request can be refused that other aliases would meet, even at the smallest limit that
an error gave. Raise the limit, list the aliased path for startup, or open the folder yourself.

Access lists aren't copied. Where there's one, the group keeps only rights that others have too.

## Reading the table in the app

aliases.json, at the top of the output, maps paths to real paths. The top folder is `""`. Open a
startup path directly. For any other, go through its names once, and don't look a target up again:

    real = ""
    for name in path.split("/"):
        step = join(real, name)
        if step not in table and real + "/" in table:
            step = join(table[real + "/"], name)
        real = table.get(step, step)

`join` puts a slash between the two, unless the first is `""`. A `null` means not found, and ends
the lookup. Without `--fallbacks`, a table has no `null` and no key that ends with a slash, so an
app that lacks the `if` can still read it.

An aliased folder may also exist, with just the startup files in it, as ta/pictures does above.

## What's proved

These are about the plan, for any graph of files and folders. They start once the source has been
read into that graph, and stop before anything is printed or copied. They leave out the check for
private folders, which can refuse a plan but never changes one. Without `--fallbacks` or
`--release`:

- Every path of the source leads to the same file or folder in the plan, by the lookup above. That
  includes paths that go around loops. `find` does the same lookup, once it has read the table.
- A path that leads to nothing in the source leads to nothing in the plan, apart from the table's
  own file.
- Each startup path, and everything in a startup folder, is planned under its own name, as the same
  file or folder.
- A full expansion "never ends" exactly when it leads to a loop. Otherwise its size is the exact sum
  of its bytes, files and folders.
- The predicted bytes, files and folders are exactly those of the planned copies and the table's
  file. No path is planned twice, and nothing is planned that the source doesn't have at that path.
- The predicted bytes are within the limit. If any choice of repeats to alias would meet the limit,
  the plan meets it, and no such choice has fewer aliases. If none would, the refusal gives the
  smallest size that any choice has.
- The only paths that have to be real are one for each file and folder, the startup paths and the
  folders above them. Any other is part of a repeat, which is copied or aliased as a whole. Choosing
  the path that an alias points to is only tested, and another could give a smaller table.
- A plan is refused for nothing else but a startup path that's missing or leads to a loop, or a
  source that has its own aliases.json.
- Working out the sizes and the plan always ends, and making the plan from the sizes never panics.
  It can still run out of memory.

With `--fallbacks` or `--release`, it's still proved that the predicted counts are exactly those of
the planned copies and the table's file. With `--release`, the table is proved to start with the
release's entry. With either, it isn't proved that a request is met whenever it could be.

Whatever the other options and the modes, it's proved that a request that's met without
`--fallbacks` is met with it, in no more lines, provided that the search ends and passes its check.

**Checked on every plan with `--release`, or with `--fallbacks` and a limit,** by a check that's
proved to cover paths of any length. If a plan fails, the run stops before it writes.

- The predicted bytes are within the limit.
- Each file's path leads to the same file, each folder's to a folder, and any other path to nothing
  but the table's own file. That's with the release's entry in the table.
- No path is planned twice, and nothing is planned that the source doesn't have at that path.
- Startup paths are real. With `--release` alone, that's still proved.

Of the whole program: `plan` and `find` change no file. `write` changes the disk only through the
library's call that saves a tree of plain files and folders, and never lets it replace anything.

**Checked on every write:** the bytes, files and folders that were written equal the prediction, and
each copied file is still the one that was measured, by its inode, size and time. Otherwise there's
no output. Once the source has been read, a new file or a changed link in it isn't noticed.

**Only tested:** reading the options, the startup lists and the links on the disk, which links are
named as loops, which path an alias points to, that the table's JSON reads back, the rest of `find`,
what's printed, that the output isn't inside the source, and the copying itself, with its modes and
its cleanup after a signal. The tests compare random trees with what the real kernel gives for their
paths, and a shared folder's aliases with the fewest that any targets give. They also simulate a
kill, a power cut and a failing disk during a write, after which the output has to be whole or
missing. The test in slow/ is run by hand, as its first lines say.

Every plan is checked for aliases into private folders, but that check is itself only tested: on
random trees and modes, against the modes of the written copy, and against a plain model so that it
refuses nothing else. That an access list opens no copy to the group is only tested too, on the real
disk.

All the choosing with `--fallbacks` is only tested, too: which folders match, where one falls back,
that the search ends and passes its check, that no line is needless or could give way to a fallback,
and the limit that a refusal gives. The tests try those on random trees, against a plain model that
prices any table. test/languages.py times eight languages of 3,000 pictures, or as many as LANGUAGES
and PICTURES say. test/startup_speed.py times nine shapes of tree with and without startup paths.

With `--release`, these are only tested: which names are allowed, that the other lines are those for
the rest of the limit, the limit that a refusal gives, and that a plan fails its check only if the
entry would mislead a lookup, which takes a `version` or NAME at the top of the source.
