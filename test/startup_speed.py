#!/usr/bin/env python3
"""With --fallbacks, one startup path at most doubles the time that planning takes."""
import itertools
import os
import shutil

from helpers import timed_run

PICTURES = int(os.environ.get("PICTURES", 20_000))


def make(path, size):
    os.makedirs(os.path.dirname(f"app/{path}"), exist_ok=True)
    with open(f"app/{path}", "wb") as file:
        file.truncate(size)


def link(folder, target):
    os.makedirs(f"app/{folder}", exist_ok=True)
    os.symlink(os.path.abspath(f"app/{target}"), f"app/{folder}/{os.path.basename(target)}")


def add_languages(count):
    """Each has a file of its own, and links to every name in shared."""
    for number in range(count):
        make(f"l{number}/own", 100)
        for name in os.listdir("app/shared"):
            link(f"l{number}", f"shared/{name}")


def check_speed(shape, startup, limit):
    """Returns the last line of the report with the startup paths."""
    with open("list", "w") as file:
        file.writelines(f"{path}\n" for path in startup)
    plan = ["plan", "app", "--fallbacks", "--limit", str(limit)]
    for _ in range(3):
        _, plain = timed_run(*plan)
        report, with_path = timed_run(*plan, "--startup", "list")
        print(f"{shape}: {plain:.2f} s, and {with_path:.2f} s with the startup path")
        if with_path <= 2 * plain:
            shutil.rmtree("app")
            return report.splitlines()[-1]
    raise AssertionError(f"{shape}: too slow three times")


# The ticket's shop, with a folder for each product that has just a link to its picture.
for number in range(PICTURES):
    make(f"shared/pictures/p{number}", 5000)
    link(f"products/{number}", f"shared/pictures/p{number}")
for number in range(10):
    make(f"shared/font{number}", 9_000_000)
add_languages(22)
output = check_speed("the shop", ["l0/pictures/p0"], PICTURES * 7500 + 200_000_000)
expected = "output: 40034 files, 20027 folders, 290008053 bytes, 44 aliased"
assert PICTURES != 20_000 or output == expected, output

# However the pictures are kept, and whichever change the search tries for each of many folders.
# A store falls back on shared, and is tried with aliases in place of that.
LAYOUTS = {
    "one folder": lambda number: f"pictures/p{number}",
    "two folders in turn": lambda number: f"{['banners', 'pictures'][number % 2]}/p{number}",
    "a folder for each": lambda number: f"pictures/{number}/p",
    "below three icons": lambda number: f"pictures/all/p{number}",
}
for (layout, path_of), askers in itertools.product(LAYOUTS.items(), ["products", "stores"]):
    count = PICTURES // 2
    icons = [f"pictures/icon{number}" for number in range(3)]
    for number in range(count):
        make(f"shared/{path_of(number)}", 5000)
    for icon in icons:
        make(f"shared/{icon}", 1000)
    os.symlink("icon0", "app/shared/pictures/default")
    for number in range(3):
        make(f"shared/font{number}", 90_000_000)
    add_languages(count // 3 if askers == "stores" else 3)
    for number in range(count if askers == "products" else 0):
        make(f"products/{number}/text", 10)
        for path in [path_of(number)] if layout.endswith(("folder", "turn")) else icons:
            link(f"products/{number}", f"shared/{path}")
    startup = [f"l0/{path_of(0)}", f"l0/{path_of(1)}"]
    limit = 270_000_000 + count * (12_000 if askers == "products" else 7000)
    check_speed(f"{layout}, for {askers}", startup, limit)
