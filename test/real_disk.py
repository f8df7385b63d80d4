#!/usr/bin/env python3
"""Copies random linked trees on the real disk, and has the kernel say what each path should give."""
import os
import random
import re
import shutil
import stat
import subprocess

from helpers import look_up, read, read_table

NAMES = [b"a", b"b", b"c", b"hi", b"ta", "चित्र".encode(), b"two words", b"new\nline", b'q"\\',
         b"\xff\xfe", b".git", b"#x", b"-v", b"C:", b"end.", "\U0010feff".encode(), b"n" * 255]


def run(*arguments):
    return subprocess.run([os.environ["PROGRAM"], *arguments], capture_output=True)


def make_source(rng):
    folders, files, targets = [b"app"], [], [b"app"]
    os.mkdir("app")
    for _ in range(rng.randrange(5, 35)):
        folder = rng.choice(folders)
        path = folder + b"/" + rng.choice(NAMES)
        if os.path.lexists(path):
            continue
        kind = rng.choices(["folder", "file", "link", "hard", "broken", "pipe"], [6, 8, 8, 2, 1, 1])[0]
        if kind == "folder":
            os.mkdir(path)
            folders.append(path)
        elif kind == "file" or (kind == "hard" and not files):
            with open(path, "wb") as file:
                file.write(rng.randbytes(rng.choice([0, 5, 300, 2000, 70000])))
            files.append(path)
        elif kind == "hard":
            os.link(rng.choice(files), path)
        elif kind == "link":
            target = rng.choice(targets)
            os.symlink(rng.choice([os.path.abspath(target), os.path.relpath(target, folder)]), path)
        elif kind == "broken":
            os.symlink(rng.choice([b"gone", os.path.basename(path)]), path)
        else:
            os.mkfifo(path)
        targets.append(path)


def add_languages(rng):
    """Adds folders that link singly to most of what another has, and have a few files of their own."""
    for number in range(rng.randrange(1, 4)):
        original = rng.choice(sorted(folder for folder, _, _ in os.walk(b"app")))
        for name in rng.sample(NAMES, 5):
            if not os.path.lexists(original + b"/" + name):
                with open(original + b"/" + name, "wb") as file:
                    file.write(rng.randbytes(1000))
        names, language = sorted(os.listdir(original)), b"app/language%d" % number
        os.mkdir(language)
        for name in names:
            kind = rng.choices(["link", "own", "withheld"], [12, 1, 1])[0]
            if kind == "link":
                os.symlink(os.path.abspath(original + b"/" + name), language + b"/" + name)
            elif kind == "own":
                with open(language + b"/" + name, "wb") as file:
                    file.write(rng.randbytes(300))


def source_paths():
    """The shortest paths that reach a file or a folder, through any links."""
    paths = [b""]
    for path in paths:
        if len(paths) > 300:
            break
        if os.path.isdir(b"app/" + path):
            for name in sorted(os.listdir(b"app/" + path)):
                child = os.path.join(path, name)
                if len(child) < 3000 and (os.path.isdir(b"app/" + child) or os.path.isfile(b"app/" + child)):
                    paths.append(child)
    return paths


def measure_output():
    files = folders = size = 0
    for _, folder_names, file_names, handle in os.fwalk(b"out"):
        folders += 1
        for name in folder_names + file_names:
            found = os.lstat(name, dir_fd=handle)
            if not stat.S_ISDIR(found.st_mode):
                assert stat.S_ISREG(found.st_mode) and found.st_nlink == 1, name
                files += 1
                size += found.st_size
    return files, folders, size


def write_and_check(paths, startup, flags, limit=None):
    """Returns the output's bytes."""
    options = ["--startup", "list", *flags] + ([] if limit is None else ["--limit", str(limit)])
    predicted, written = run("plan", "app", *options), run("write", "app", "out", *options)
    assert written.returncode == 0 and written.stdout == predicted.stdout, written
    counts = re.search(rb"^output: (\d+) files?, (\d+) folders?, (\d+) bytes", predicted.stdout, re.M)
    files, folders, size = measure_output()
    assert (files, folders, size) == tuple(map(int, counts.groups()))
    assert limit is None or size <= limit

    table = read_table()
    assert "--fallbacks" in flags or all(
        target is not None and not path.endswith(b"/") for path, target in table.items())
    if "--release" in flags:
        assert read("out/aliases.json").startswith(b'{\n"version": "4.2.0"')
        assert predicted.stdout.endswith(b" %d aliased\n" % (len(table) - 1))
    for path in paths:
        if os.path.isdir(b"app/" + path):
            assert os.path.isdir(look_up(table, path)), path
            # The kernel follows only 40 links in one path, so it's asked from the folder itself.
            folder = os.path.realpath(b"app/" + path)
            for name in NAMES + [b"version"]:
                if not os.path.isdir(folder + b"/" + name) and not os.path.isfile(folder + b"/" + name):
                    real = look_up(table, os.path.join(path, name))
                    assert real is None or not os.path.lexists(real), (path, name)
        else:
            assert read(look_up(table, path)) == read(b"app/" + path), path
    for path in startup:
        assert read(b"out/" + path) == read(b"app/" + path), path
    shutil.rmtree("out")
    return size


def check_source(rng, *flags):
    paths = source_paths()
    startup = [path for path in paths if os.path.isfile(b"app/" + path) and b"\n" not in path]
    startup = rng.sample(startup, min(len(startup), rng.randrange(4)))
    with open("list", "wb") as file:
        file.writelines(b"./" + path + b"\n" for path in startup)

    refusal = run("write", "app", "out", "--startup", "list", "--limit", "0", *flags)
    assert refusal.returncode == 1 and not os.path.lexists("out"), refusal
    smallest = int(re.search(rb"has (\d+) bytes", refusal.stderr)[1])
    largest = write_and_check(paths, startup, flags)
    assert write_and_check(paths, startup, flags, smallest) == smallest
    write_and_check(paths, startup, flags, rng.randint(smallest, largest))


for seed in range(int(os.environ.get("ROUNDS", 60))):
    print("seed", seed)
    rng = random.Random(seed)
    make_source(rng)
    check_source(rng)
    add_languages(rng)
    check_source(rng, "--fallbacks")
    check_source(rng, "--release", "4.2.0", *(["--fallbacks"] if seed % 2 else []))
    shutil.rmtree("app")
