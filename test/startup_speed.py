#!/usr/bin/env python3
"""With --fallbacks, one startup path at most doubles the time that planning takes."""
import collections
import os
import shutil

from helpers import timed_run

PICTURES = int(os.environ.get("PICTURES", 20_000))
PICTURE_BYTES = 5000
MOST_SLOWDOWN = 2  # As NOTES.md promises.
TRIES = 3  # A busy machine can slow one run down, but a slow search is slow every time.


def make(path, size):
    os.makedirs(os.path.dirname(f"app/{path}"), exist_ok=True)
    with open(f"app/{path}", "wb") as file:
        file.truncate(size)


def link(folder, target):
    os.makedirs(f"app/{folder}", exist_ok=True)
    os.symlink(os.path.abspath(f"app/{target}"), f"app/{folder}/{os.path.basename(target)}")


def add_languages(count):
    """Each has a file of its own, and links to every name in shared."""
    for number in range(count):
        make(f"l{number}/own", 100)
        for name in os.listdir("app/shared"):
            link(f"l{number}", f"shared/{name}")


def check_speed(shape, startup, limit):
    """Returns the last line of the report with the startup paths."""
    with open("list", "w") as file:
        file.writelines(f"{path}\n" for path in startup)
    plan = ["plan", "app", "--fallbacks", "--limit", str(limit)]
    for _ in range(TRIES):
        _, plain = timed_run(*plan)
        report, with_path = timed_run(*plan, "--startup", "list")
        print(f"{shape}: {plain:.2f} s, and {with_path:.2f} s with the startup path")
        if with_path <= MOST_SLOWDOWN * plain:
            shutil.rmtree("app")
            return report.splitlines()[-1]
    raise AssertionError(f"{shape}: too slow {TRIES} times")


def check_shop():
    """22 languages, and a folder for each product that has just a link to its picture."""
    for number in range(PICTURES):
        make(f"shared/pictures/p{number}", PICTURE_BYTES)
        link(f"products/{number}", f"shared/pictures/p{number}")
    for number in range(10):
        make(f"shared/font{number}", 9_000_000)
    add_languages(22)

    # With 20,000 pictures, the source stores 190MB and this is 350MB. That has room for the
    # products' copies, which take 100MB, but not for a language's copy of the pictures as well.
    limit = PICTURES * 7500 + 200_000_000
    output = check_speed("the shop", ["l0/pictures/p0"], limit)
    expected = "output: 40034 files, 20027 folders, 290008053 bytes, 44 aliased"
    assert PICTURES != 20_000 or output == expected, output


# Where shared keeps each picture, and whether a product links to the icons in place of its picture.
Layout = collections.namedtuple("Layout", "label path_of links_to_icons")
LAYOUTS = [
    Layout("one folder", lambda n: f"pictures/p{n}", links_to_icons=False),
    Layout("two folders in turn", lambda n: f"{['banners', 'pictures'][n % 2]}/p{n}",
           links_to_icons=False),
    Layout("a folder for each", lambda n: f"pictures/{n}/p", links_to_icons=True),
    Layout("below three icons", lambda n: f"pictures/all/p{n}", links_to_icons=True),
]
ICONS = [f"pictures/icon{number}" for number in range(3)]
FONTS, FONT_BYTES = 3, 90_000_000
COUNT = PICTURES // 2  # There are eight of these trees, so each has half the shop's pictures.

# Their limits leave this much for each picture, besides the stored files and the products' copies.
# It's enough for the table and the small files, and too little for a second copy of the pictures.
SPARE_BYTES = 2000


def make_shared(layout):
    """Returns the startup paths, and the limit that the tree needs without any products."""
    for number in range(COUNT):
        make(f"shared/{layout.path_of(number)}", PICTURE_BYTES)
    for icon in ICONS:
        make(f"shared/{icon}", 1000)
    os.symlink("icon0", "app/shared/pictures/default")
    for number in range(FONTS):
        make(f"shared/font{number}", FONT_BYTES)
    startup = [f"l0/{layout.path_of(number)}" for number in range(2)]
    return startup, FONTS * FONT_BYTES + COUNT * (PICTURE_BYTES + SPARE_BYTES)


def check_products(layout):
    """The search tries a fallback for each of many products."""
    startup, limit = make_shared(layout)
    add_languages(3)
    for number in range(COUNT):
        make(f"products/{number}/text", 10)
        for path in ICONS if layout.links_to_icons else [layout.path_of(number)]:
            link(f"products/{number}", f"shared/{path}")
    check_speed(f"{layout.label}, for products", startup, limit + COUNT * PICTURE_BYTES)


def check_stores(layout):
    """Many stores link to shared as languages do. Each falls back, and is tried with aliases too."""
    startup, limit = make_shared(layout)
    add_languages(COUNT // 3)
    check_speed(f"{layout.label}, for stores", startup, limit)


check_shop()
for layout in LAYOUTS:
    check_products(layout)
    check_stores(layout)
