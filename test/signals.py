#!/usr/bin/env python3
"""A run that's stopped as it writes ends by that signal, and leaves nothing behind."""
import os
import signal
import subprocess
import time

from helpers import make_doubling_tree

# The copy has 2^17 files, so it's still being written when the signal comes.
make_doubling_tree(17, file_bytes=1000)

for number in [signal.SIGINT, signal.SIGTERM, signal.SIGHUP]:
    print(number.name)
    # Whatever runs this script may ignore the signal, and the program would inherit that.
    signal.signal(number, signal.SIG_DFL)
    command = [os.environ["PROGRAM"], "write", "levels/0", "out", "--outside", "levels"]
    writer = subprocess.Popen(command, stdout=subprocess.DEVNULL)
    try:
        deadline = time.monotonic() + 30
        while not os.path.exists(".partial-tree-of-out"):
            assert writer.poll() is None and time.monotonic() < deadline
            time.sleep(0.01)
        writer.send_signal(number)
        assert writer.wait(timeout=90) == -number
    finally:
        writer.kill()
    assert os.listdir() == ["levels"], os.listdir()
