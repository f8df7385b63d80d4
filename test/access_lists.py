#!/usr/bin/env python3
"""An access list opens no copy to the group. The simulated disk has no such lists."""
import errno
import os
import random
import shutil
import struct
import subprocess
import sys

GROUP, OTHERS = "group", "others"
READ, WRITE, ENTER = 4, 2, 1
SHIFTS = {GROUP: 3, OTHERS: 0}


def rights_in(mode, who):
    return mode >> SHIFTS[who] & (READ | WRITE | ENTER)


def set_list(path, mode, user, mask):
    """Gives `path` the rights in `mode`, and `user` for one other user. `mask` limits that user and
    the group, and is what the group's bits show from then on."""
    entries = [(1, mode >> 6), (2, user), (4, rights_in(mode, GROUP)), (16, mask),
               (32, rights_in(mode, OTHERS))]
    packed = [struct.pack("<HHi", tag, rights, 1234 if tag == 2 else -1) for tag, rights in entries]
    os.setxattr(path, "system.posix_acl_access", struct.pack("<I", 2) + b"".join(packed))


def mode_at(path):
    return os.stat(path).st_mode & 0o777


def make_file(path):
    with open(path, "w") as file:
        file.write("x")


def write():
    command = [os.environ["PROGRAM"], "write", "app", "out", "--outside", "."]
    subprocess.run(command, check=True, stdout=subprocess.DEVNULL)


FOLDERS = ["app", "app/a", "app/a/b", "art", "art/c"]
FILES = ["app/one", "app/a/two", "app/a/b/three", "art/four", "art/c/five"]


def check_drawn_rights(rng):
    """The group and others can read a copy just if their rights let them read its original."""
    for folder in FOLDERS:
        os.mkdir(folder)
    for path in FILES:
        make_file(path)
        os.symlink(f"../{path}", f"app/to_{os.path.basename(path)}")

    rights = {}
    for path in FOLDERS + FILES:
        choices = [5, 5, 5, 7, 1, 4, 0] if path in FOLDERS else [4, 4, 6, 0]
        group, others, user, mask = rng.choices(choices, k=4)
        mode = (0o700 if path in FOLDERS else 0o600) | group << SHIFTS[GROUP] | others << SHIFTS[OTHERS]
        os.chmod(path, mode)
        if rng.random() < 0.4:
            set_list(path, mode, user, mask)
            group &= mask & others
        rights[path] = {GROUP: group, OTHERS: others}

    write()
    for path in FILES:
        above = [folder for folder in FOLDERS if path.startswith(folder + "/")]
        for who in [GROUP, OTHERS]:
            could = (rights["app"][who] & (READ | ENTER) == READ | ENTER
                     and rights[path][who] & READ != 0
                     and all(rights[folder][who] & ENTER for folder in above))
            copy = f"out/to_{os.path.basename(path)}"
            can = rights_in(mode_at(copy), who) & READ != 0
            assert can == could, (copy, oct(mode_at(copy)), rights)
            if path.startswith("app/"):
                assert mode_at("out" + path[3:]) == mode_at(copy)
    for folder in FOLDERS[:3]:
        assert rights[folder][GROUP] & ENTER or not rights_in(mode_at("out" + folder[3:]), GROUP), folder
    for tree in ["app", "art", "out"]:
        shutil.rmtree(tree)


os.umask(0o022)
os.mkdir("app")
make_file("app/secret")
try:
    set_list("app/secret", 0o600, user=4, mask=4)
except OSError as error:
    if error.errno != errno.EOPNOTSUPP:
        raise
    with open(os.environ["SKIP_FILE"], "w") as reason:
        reason.write("this disk has no access lists")
    sys.exit()

assert mode_at("app/secret") == 0o640
write()
assert mode_at("out/secret") == 0o600, oct(mode_at("out/secret"))
shutil.rmtree("app")
shutil.rmtree("out")

for seed in range(int(os.environ.get("ROUNDS", 200))):
    print("seed", seed)
    check_drawn_rights(random.Random(seed))
