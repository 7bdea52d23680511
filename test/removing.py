#!/usr/bin/env python3
"""Removes or renames `work` while the first walk is in `inputs`, and so after it was listed."""
import ctypes
import os
import select
import shutil
import signal
import subprocess
from pathlib import Path

PROGRAM = os.environ["PROGRAM"]
IN_OPEN = 0x20
libc = ctypes.CDLL(None)


def gaps_after(change):
    watcher = libc.inotify_init1(0)
    assert libc.inotify_add_watch(watcher, b"job/inputs", IN_OPEN) >= 0
    with subprocess.Popen([PROGRAM, "show", "job"], stdout=subprocess.PIPE, text=True) as scan:
        assert select.select([watcher], [], [], 60)[0]
        scan.send_signal(signal.SIGSTOP)
        change()
        scan.send_signal(signal.SIGCONT)
        lines = scan.communicate(timeout=60)[0].splitlines()
    os.close(watcher)

    # On a busy machine the walk may have got to `work` first.
    if any(line.startswith("    2") and "  work" in line for line in lines):
        return None
    return scan.returncode, [line for line in lines if "work" in line]


def make_folder():
    os.mkdir("job/work")
    Path("job/work/core").touch()


os.makedirs("job/inputs")
for number in range(20_000):
    Path(f"job/inputs/{number}").touch()

for make, change in [
    (Path("job/work").touch, lambda: os.remove("job/work")),
    (make_folder, lambda: shutil.rmtree("job/work")),
    (make_folder, lambda: os.rename("job/work", "job/done")),
]:
    for _ in range(10):
        shutil.rmtree("job/done", ignore_errors=True)
        make()
        if reported := gaps_after(change):
            break
    assert reported == (1, ["  work couldn't be read: no such file or folder."]), reported
