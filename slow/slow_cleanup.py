#!/usr/bin/env python3
"""A stopped write leaves nothing behind, even if removing its unfinished tree takes over a minute.

It takes that long, so the gate doesn't run it. After `stet build`, run slow/slow_cleanup.py tmp/main.
"""
import os
import signal
import subprocess
import sys
import tempfile
import time

sys.path.insert(0, os.path.join(os.path.dirname(os.path.abspath(__file__)), "../test"))
from helpers import make_doubling_tree

program = os.path.abspath(sys.argv[1])
with tempfile.TemporaryDirectory() as scratch:
    os.chdir(scratch)
    make_doubling_tree(19, file_bytes=1)

    writer = subprocess.Popen([program, "write", "levels/0", "out", "--outside", "levels"])
    try:
        time.sleep(4)
        writer.send_signal(signal.SIGTERM)

        # Pauses during the cleanup stand in for a huge tree or a slow disk.
        deadline = time.monotonic() + 80
        while time.monotonic() < deadline:
            writer.send_signal(signal.SIGSTOP)
            time.sleep(0.2)
            writer.send_signal(signal.SIGCONT)
            time.sleep(0.001)
        assert os.path.exists(".partial-tree-of-out"), "the cleanup wasn't slowed enough"
        assert writer.wait(timeout=120) == -signal.SIGTERM
    finally:
        writer.kill()
    assert os.listdir() == ["levels"], os.listdir()
