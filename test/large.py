#!/usr/bin/env python3
"""An app of 22 languages that share 10,000 pictures, by links to folders and to single files."""
import json
import os
import subprocess

PICTURES = int(os.environ.get("PICTURES", 10_000))
LANGUAGES = [f"language{number}" for number in range(22)]

os.makedirs("app/pictures")
for number in range(PICTURES):
    with open(f"app/pictures/{number}.webp", "w") as file:
        file.write(f"{number:1000}")
for language in LANGUAGES:
    os.makedirs(f"app/{language}/offers")
    os.symlink("../pictures", f"app/{language}/pictures")
    for number in range(0, PICTURES, 100):
        os.symlink(f"../pictures/{number}.webp", f"app/{language}/offers/{number}.webp")
with open("list", "w") as file:
    file.writelines(f"{language}/pictures/7.webp\n" for language in LANGUAGES)

limit = PICTURES * 1300
command = [os.environ["PROGRAM"], "write", "app", "out", "--startup", "list", "--limit", str(limit)]
report = subprocess.run(command, check=True, stdout=subprocess.PIPE, text=True).stdout

# The 23 paths to the pictures need 22 aliases, and then every single link can be a copy.
with open("out/aliases.json") as file:
    assert len(json.load(file)) == 22
sizes = [os.path.getsize(f"{folder}/{name}") for folder, _, names in os.walk("out") for name in names]
assert report.endswith(f"output: {len(sizes)} files, 67 folders, {sum(sizes)} bytes, 22 aliased\n")
assert sum(sizes) <= limit
for language in LANGUAGES:
    with open(f"out/{language}/pictures/7.webp") as file:
        assert int(file.read()) == 7
