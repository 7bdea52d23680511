#!/usr/bin/env python3
"""Writes to real terminal devices. Linux sets only their modification times, to a whole second."""
import os
import pty
import stat
import sys
import time
from pathlib import Path

from helpers import run


def make_tty(path):
    try:
        os.mknod(path, stat.S_IFCHR | 0o600, os.makedev(5, 0))
    except PermissionError:
        skip()


def write_to(path):
    child, _terminal = pty.fork()  # The device stands for whichever terminal controls its writer.
    if child == 0:
        os.execvp("sh", ["sh", "-c", f"echo failed > {path}"])
    if os.waitpid(child, 0)[1] != 0:
        skip()


def skip():
    Path(os.environ["SKIP_FILE"]).write_text("a terminal device can't be made or opened here")
    sys.exit()


os.makedirs("job/dev")
make_tty("job/dev/tty")
time.sleep(9)  # Linux dates a terminal's writes at most once in eight seconds.
write_to("job/dev/tty")

# One that's unpacked with an old time and written to at once seems to be modified before its birth.
time.sleep(1.2 - time.time() % 1)
make_tty("job/dev/unpacked")
os.utime("job/dev/unpacked", (0, 0))
write_to("job/dev/unpacked")

mark = "[doubtful: modified after its last recorded change]"
shown = run("show", "job")
assert shown.returncode == 0 and "altered" not in shown.stdout.lower(), shown.stdout
assert f"dev/tty (device)  {mark}" in shown.stdout
assert "dev/unpacked (device)  [doubtful: " in shown.stdout
assert "Ordinary writing" not in shown.stdout
assert "  Possible explanations:\n    - a write to a terminal" in shown.stdout

asked = run("before", "job", "changed:dev/tty", "modified:dev/tty")
assert asked.returncode == 3 and mark in asked.stdout, asked
assert "before it was modified" in asked.stdout
