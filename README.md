# plaincopy

plaincopy is a Linux command that copies a tree that's full of links as plain files and folders.
It's for an app whose language folders share pictures through links, but whose packaging tool
accepts no links.

Following every link can make a copy huge, or endless if the links form a loop. So plaincopy first
works out how large that *full expansion* would be. To meet a size limit, it then leaves out the
costliest repeats, and lists each as an *alias* in a small table that the app reads. The paths that
the app needs at startup are always real files.

## Try it

Build the program in this folder, and put it on your PATH:

    stet release -o out/plaincopy
    export PATH="$PWD/out:$PATH"

Then make a small app in an empty folder, with two languages that share their pictures, and copy it:

    cd "$(mktemp -d)"
    mkdir -p app/pictures app/hi app/ta
    head -c 1000 /dev/zero > app/pictures/logo.png
    head -c 50000 /dev/zero > app/pictures/sale.png
    ln -s ../pictures app/hi/pictures
    ln -s ../pictures app/ta/pictures
    printf '%s\n' hi/pictures/logo.png ta/pictures/logo.png > startup.txt

    plaincopy plan app
    plaincopy write app plain --limit 60KB --startup startup.txt
    plaincopy find plain ta/pictures/sale.png

`plan` only says what a copy would hold. `write` prints the same kind of prediction, and then makes
a new folder, named plain here:

    source: 2 files, 4 folders, 51000 bytes, 2 links
    full expansion: 6 files, 6 folders, 153000 bytes
    alias: pictures -> hi/pictures
    alias: ta/pictures -> hi/pictures
    output: 4 files, 5 folders, 52060 bytes, 2 aliased

`find` prints where a path ended up, which here is hi/pictures/sale.png.

## Options

| Option of `plan` and `write` | Meaning |
|-|-|
| `--limit SIZE` | This is the most bytes that the output's files may add up to, with the table. 1KB is 1,000 and 1KiB is 1,024. If it can't be met, the error gives the smallest limit that can, private folders aside. With no limit, only repeats that would never end are aliased. |
| `--startup FILE` | The file lists the paths that have to be real, one on each line, from the top of the source. A folder stands for all that's in it. Empty lines and those that start with `#` are skipped. It can be repeated, and the lists then act as one, joined in order. |
| `--fallbacks` | This meets a limit in two more ways, which are described below. The app has to know the whole lookup. With no limit, it changes nothing. |
| `--release NAME` | This puts the release's name in the table, as described below. NAME has 1 to 64 ASCII letters, digits, dots and hyphens, and starts with a letter or a digit. |
| `--outside FOLDER` | This lets links lead into that folder too, and can be repeated. A link that leads anywhere else outside the source is refused. |

The exit code is 1 if the request can't be met or `find` finds nothing. It's 2 for a malformed
argument or path, for a second `--limit` or `--release`, or if something can't be read or written.
NOTES.md has the finer rules.

## Languages that link to each picture

A folder of links to single files takes an alias for each. `--fallbacks` makes such tables short:

- **Matching folders** have the same names, each leading to the same file or to matching folders.
  One then counts as a repeat of the other, and can be aliased to it.
- **A fallback** sends every name in a folder to the folder that holds the most of its targets.
  Only the names that differ need lines: an alias, the name's own path, or `null` if it's absent.

Here shared has the files a to h, and ta links to each. hi links to a to f, and has its own g and no
h:

    mkdir -p shop/shared shop/hi shop/ta
    for name in a b c d e f g h; do
      head -c 1000 /dev/zero > shop/shared/$name
      ln -s ../shared/$name shop/ta/$name
    done
    for name in a b c d e f; do ln -s ../shared/$name shop/hi/$name; done
    head -c 1000 /dev/zero > shop/hi/g

    plaincopy write shop small --limit 9100 --fallbacks

The report ends with:

    fallback: hi -> shared
    own: hi/g
    absent: hi/h
    alias: ta -> shared
    output: 10 files, 3 folders, 9066 bytes, 4 aliased

Its table is:

    {
    "hi/": "shared",
    "hi/g": "hi/g",
    "hi/h": null,
    "ta": "shared"
    }

The table may not be the shortest possible. But a request that's met without the option is met with
it, in no more lines.

## Naming the release

With `--release 4.2.0`, the first example's report has `version: 4.2.0` after the full expansion,
and ends with `output: 4 files, 5 folders, 52080 bytes, 2 aliased`. Its table is:

    {
    "version": "4.2.0",
    "pictures": "hi/pictures",
    "ta/pictures": "hi/pictures"
    }

The entry always comes first, even if nothing is aliased. Its bytes count toward the output and the
limit, but it isn't counted as aliased.

To the lookup below, that entry is an alias from the path `version` to the path `4.2.0`. So the
request is refused if it would hide a `version` at the top of the source, or make `version` lead to
a `4.2.0` there. Rename that file or folder, or in the second case the release. Those names are fine
further down, and so is a `version` that links to a `4.2.0` that's real in the copy.

## Private folders

A copy is as private as its original, and no folder is opened up. So an alias that leads into a
private folder could keep the group or others from a file that they could read had it been copied.
`plan` and `write` refuse such a table, and name the aliased path and the private folder.

No other aliases are tried, except that `--fallbacks` uses the plan without the option if that one
is safe. So a request can be refused that other aliases would meet, even at the smallest limit that
an error gave. Raise the limit, list the aliased path for startup, or open the folder yourself.

Access lists aren't copied. Where there's one, the group keeps only rights that others have too.

## Reading the table in the app

The table is aliases.json, at the top of the output. It's a JSON object that maps paths to real
paths, and the top folder is `""`. Open a startup path directly. For any other, go through its names
once, and don't look a target up again:

    real = ""
    for name in path.split("/"):
        step = join(real, name)
        if step not in table and real + "/" in table:
            step = join(table[real + "/"], name)
        real = table.get(step, step)

`join` puts a slash between the two, unless the first is `""`. A `null` means not found, and ends
the lookup. Without `--fallbacks`, a table has no `null` and no key that ends with a slash, so an
app that lacks the `if` can still read it.

An aliased folder may also exist, with just the startup files in it, as ta/pictures does above.

## What's proved, checked and tested

*Proved* means shown for every input. *Checked* means that each run tests its own result, and gives
no output if that's wrong. *Tested* means that only the tests try it. Proofs about a plan start once
the source has been read, stop before anything is printed or copied, and don't cover running out of
memory.

These promises depend on the options. With both, read the column for `--fallbacks`.

| Promise | Neither | `--fallbacks` with a limit | `--release` |
|-|-|-|-|
| The app's lookup leads each file's path to the same file, even around loops. | Proved | Checked | Checked |
| A path that led to nothing still does, apart from the table's own. | Proved | Checked | Checked |
| Each startup path, with all that's in it, is planned under its own name. | Proved | Checked | Proved |
| Only the source's paths are planned, and none twice. | Proved | Checked | Checked |
| The predicted bytes are within the limit. | Proved | Checked | Checked |
| A refusal for size gives the smallest limit that a plan meets. | Proved | Tested | Tested |
| A plan is refused only for its size, a missing or endless startup path, a private folder, or a name that the table needs. | Proved | Tested | Tested |
| Choosing the table's lines ends, and doesn't panic. | Proved | Tested | Tested |

| Other promises | How sure |
|-|-|
| A full expansion's size is exact, and it "never ends" just if it leads to a loop. | Proved |
| The predicted counts are exactly those of the planned copies and the table. | Proved |
| With neither option, the limit is met if aliasing whole repeats can meet it, by the fewest such aliases. | Proved |
| The only paths that have to be real are one for each file and folder, the startup paths and the folders above them. | Proved |
| A request that's met without `--fallbacks` is met with it, in no more lines, if the search ends and passes its check. | Proved |
| A release's entry is first in the table. | Proved |
| `find` does the app's lookup, once it has read the table. | Proved |
| `plan` and `find` change no file. `write` only has the library save a tree, and never lets that replace anything. | Proved |
| The counts that are written equal the prediction. | Checked |
| Each copied file still has the inode, size and time that were measured. New files and changed links aren't noticed. | Checked |
| The table takes no file from someone who could read its copy. | Checked |
| The right targets, matches and fallbacks are chosen, and the search keeps no needless line. | Tested |
| The options, startup lists and links are read rightly, and what's printed and the table's JSON are right. | Tested |
| A copy has its original's bytes, and is as private. | Tested |
| The output is outside the source, and is whole or missing after a signal, a kill, a power cut or a failing disk. | Tested |

The check of paths is itself proved, for paths of any length. Those of private folders and of what's
written are only tested. `stet prove --thorough` runs the proofs, and `stet test --thorough
--scripts` the tests. The one in slow/ is run by hand, as its first lines say.
