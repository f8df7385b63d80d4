#!/usr/bin/env python3
"""Links make a path of the output 200 folders deep, and longer than a system call accepts."""
import os
import subprocess

DEPTH = 200
NAME = b"\xff" + b"n" * 30


def run(*arguments):
    return subprocess.run([os.environ["PROGRAM"], *arguments], check=True, stdout=subprocess.PIPE).stdout


os.makedirs(f"levels/{DEPTH}")
with open(f"levels/{DEPTH}/logo", "w") as file:
    file.write("12345")
for level in range(DEPTH):
    os.mkdir(f"levels/{level}")
    os.symlink(f"../{level + 1}", b"levels/%d/%s" % (level, NAME))

report = run("write", "levels/0", "out", "--outside", "levels")
assert report.endswith(b"output: 2 files, 201 folders, 8 bytes, 0 aliased\n"), report

# What find prints can be opened, even if it isn't UTF-8.
path = b"/".join([NAME] * DEPTH + [b"logo"])
assert run("find", "out", path) == path + b"\n"

os.chdir("out")
for _ in range(DEPTH):
    os.chdir(NAME)
with open("logo") as file:
    assert file.read() == "12345"
