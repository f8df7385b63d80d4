#!/usr/bin/env python3
"""An access list opens no copy to the group. The simulated disk has no such lists."""
import errno
import os
import shutil
import struct
import subprocess
import sys


def set_list(path, mode, user, mask):
    """Gives `path` the rights in `mode`, and `user` for one other user. `mask` limits that user and
    the group, and is what the group's bits show from then on."""
    entries = [(1, mode >> 6), (2, user), (4, mode >> 3 & 7), (16, mask), (32, mode & 7)]
    packed = [struct.pack("<HHi", tag, rights, 1234 if tag == 2 else -1) for tag, rights in entries]
    os.setxattr(path, "system.posix_acl_access", struct.pack("<I", 2) + b"".join(packed))


def mode_at(path):
    return os.stat(path).st_mode & 0o777


def make_file(path):
    with open(path, "w") as file:
        file.write("x")


def write():
    command = [os.environ["PROGRAM"], "write", "app", "out", "--outside", "."]
    subprocess.run(command, check=True, stdout=subprocess.DEVNULL)


os.umask(0o022)
os.mkdir("app")
make_file("app/secret")
try:
    set_list("app/secret", 0o600, user=4, mask=4)
except OSError as error:
    if error.errno != errno.EOPNOTSUPP:
        raise
    with open(os.environ["SKIP_FILE"], "w") as reason:
        reason.write("this disk has no access lists")
    sys.exit()

assert mode_at("app/secret") == 0o640
write()
assert mode_at("out/secret") == 0o600, oct(mode_at("out/secret"))
shutil.rmtree("app")
shutil.rmtree("out")
