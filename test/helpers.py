"""What the scripts here and in slow/ share. It has no #! line, so it isn't run as a test."""
import json
import os
import resource
import subprocess


def read(path):
    with open(path, "rb") as file:
        return file.read()


def raw(text):
    """The bytes of a path in the table."""
    return b"".join(bytes([ord(c) - 0x10FE00]) if 0x10FE80 <= ord(c) <= 0x10FEFF else c.encode()
                    for c in text)


def read_table():
    """The table of the copy in out, with its paths as bytes."""
    return {raw(path): None if target is None else raw(target)
            for path, target in json.loads(read("out/aliases.json")).items()}


def look_up(table, path):
    """The app's lookup, from README.md. Returns a path in out, or None if it meets a null."""
    real = b""
    for name in os.fsencode(path).split(b"/"):
        step = os.path.join(real, name)
        if step not in table and real + b"/" in table:
            step = os.path.join(table[real + b"/"], name)
        real = table.get(step, step)
        if real is None:
            return None
    return b"out/" + real


def timed_run(*arguments):
    """Returns the report, and the processor's time, which other work hardly changes."""
    before = resource.getrusage(resource.RUSAGE_CHILDREN)
    command = [os.environ["PROGRAM"], *arguments]
    report = subprocess.run(command, check=True, stdout=subprocess.PIPE, text=True).stdout
    after = resource.getrusage(resource.RUSAGE_CHILDREN)
    return report, after.ru_utime + after.ru_stime - before.ru_utime - before.ru_stime


def make_doubling_tree(depth, file_bytes):
    """Each folder in levels links twice to the next, so levels/0 expands to 2^depth files."""
    os.makedirs(f"levels/{depth}")
    with open(f"levels/{depth}/logo", "w") as file:
        file.write("x" * file_bytes)
    for level in range(depth):
        os.mkdir(f"levels/{level}")
        for name in "ab":
            os.symlink(f"../{level + 1}", f"levels/{level}/{name}")
