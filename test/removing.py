#!/usr/bin/env python3
"""Removes or renames `work` while the first walk is in `inputs`, and so after it was listed."""
import os
import select
import shutil
import signal
import subprocess
from pathlib import Path

from helpers import PROGRAM, OpenWatcher


def gaps_after(change):
    watcher = OpenWatcher("job/inputs")
    with subprocess.Popen([PROGRAM, "show", "job"], stdout=subprocess.PIPE, text=True) as scan:
        assert select.select([watcher.descriptor], [], [], 60)[0]
        scan.send_signal(signal.SIGSTOP)
        change()
        scan.send_signal(signal.SIGCONT)
        lines = scan.communicate(timeout=60)[0].splitlines()
    os.close(watcher.descriptor)

    # On a busy machine the walk may have got to `work` first.
    if any(line.startswith("    2") and "  work" in line for line in lines):
        return None
    return scan.returncode, [line for line in lines if "work" in line]


def make_folder():
    os.mkdir("job/work")
    Path("job/work/core").touch()


os.makedirs("job/inputs")
for number in range(20_000):
    Path(f"job/inputs/{number}").touch()

for make, change in [
    (Path("job/work").touch, lambda: os.remove("job/work")),
    (make_folder, lambda: shutil.rmtree("job/work")),
    (make_folder, lambda: os.rename("job/work", "job/done")),
]:
    for _ in range(10):
        shutil.rmtree("job/done", ignore_errors=True)
        make()
        if reported := gaps_after(change):
            break
    assert reported == (1, ["  work couldn't be read: no such file or folder."]), reported
