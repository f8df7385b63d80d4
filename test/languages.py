#!/usr/bin/env python3
"""A shop whose languages link singly to the pictures in six folders, and replace 20."""
import os
import random

from helpers import look_up, read, read_table, timed_run

PICTURES = int(os.environ.get("PICTURES", 3000))
LANGUAGES = [f"language{number}" for number in range(int(os.environ.get("LANGUAGES", 8)))]
# The pictures once, at about 8,500 bytes each, and a line for every link, so that the limit is met
# without --fallbacks too. For eight languages that's 30MB.
LIMIT = PICTURES * (9200 + 100 * len(LANGUAGES))
NAMES = [f"aisle{number % 6}/picture{number}.webp" for number in range(PICTURES)]
rng = random.Random(1)


def make_picture(path):
    with open(f"app/{path}", "w") as file:
        file.write(path.ljust(rng.randrange(6000, 11000)))


def run(*arguments):
    return timed_run(*arguments, "--limit", str(LIMIT))


for folder in ["shared", *LANGUAGES]:
    for number in range(6):
        os.makedirs(f"app/{folder}/aisle{number}")
for name in NAMES:
    make_picture(f"shared/{name}")
for language in LANGUAGES:
    replaced = set(rng.sample(NAMES, 20))
    for name in NAMES:
        if name in replaced:
            make_picture(f"{language}/{name}")
        else:
            os.symlink(f"../../shared/{name}", f"app/{language}/{name}")

plain = min(run("plan", "app")[1] for _ in range(3))
with_option = min(run("plan", "app", "--fallbacks")[1] for _ in range(3))
print(f"planning takes {plain:.2f} s, and {with_option:.2f} s with --fallbacks")
assert with_option <= 2 * plain

# A line for each aisle and each replacement is enough. For eight languages, that's 208.
report, _ = run("write", "app", "out", "--fallbacks")
table = read_table()
assert len(table) <= len(LANGUAGES) * (6 + 20)

walk = list(os.walk("out"))
sizes = [os.path.getsize(f"{folder}/{name}") for folder, _, names in walk for name in names]
counts = f"{len(sizes)} files, {len(walk)} folders, {sum(sizes)} bytes, {len(table)} aliased"
assert report.endswith(f"output: {counts}\n") and sum(sizes) <= LIMIT
for folder in ["shared", *LANGUAGES]:
    for name in NAMES:
        assert read(look_up(table, f"{folder}/{name}")) == read(f"app/{folder}/{name}")
