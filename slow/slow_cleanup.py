#!/usr/bin/env python3
"""A stopped write leaves nothing behind, even if removing its unfinished tree takes over a minute.

It takes that long, so the gate doesn't run it. After `stet build`, run slow/slow_cleanup.py tmp/main.
"""
import os
import signal
import subprocess
import sys
import tempfile
import time

program = os.path.abspath(sys.argv[1])
with tempfile.TemporaryDirectory() as scratch:
    os.chdir(scratch)
    os.makedirs("levels/19")
    with open("levels/19/logo", "w") as file:
        file.write("x")
    for level in range(19):
        os.mkdir(f"levels/{level}")
        for name in "ab":
            os.symlink(f"../{level + 1}", f"levels/{level}/{name}")

    writer = subprocess.Popen([program, "write", "levels/0", "out", "--outside", "levels"])
    try:
        time.sleep(4)
        writer.send_signal(signal.SIGTERM)

        # Pauses during the cleanup stand in for a huge tree or a slow disk.
        deadline = time.monotonic() + 80
        while time.monotonic() < deadline:
            writer.send_signal(signal.SIGSTOP)
            time.sleep(0.2)
            writer.send_signal(signal.SIGCONT)
            time.sleep(0.001)
        assert os.path.exists(".partial-tree-of-out"), "the cleanup wasn't slowed enough"
        assert writer.wait(timeout=120) == -signal.SIGTERM
    finally:
        writer.kill()
    assert os.listdir() == ["levels"], os.listdir()
