#!/usr/bin/env python3
"""Checks on a real disk that looking changes nothing, and that a busy file is noticed."""
import os
import socket
import subprocess
import threading
import time

from helpers import has_births, run


def times_of(paths):
    """Listing a folder may update its access time. Nothing else may move."""
    listed = subprocess.check_output(["stat", "--format=%n %.9W %.9Y %.9Z", *paths], text=True)
    accessed = [os.lstat(path).st_atime_ns for path in paths if path not in ("job", "job/logs")]
    return listed, accessed


os.makedirs("job/logs")
with open("job/logs/run.log", "w") as log:
    log.write("failed\n")
os.link("job/logs/run.log", "job/same.log")
os.symlink("logs/run.log", "job/latest")
os.symlink(".", "job/loop")
os.mkfifo("job/pipe")
socket.socket(socket.AF_UNIX).bind("job/socket")
paths = ["job", "job/logs/run.log"] + [f"job/{name}" for name in os.listdir("job")]

# An old access time is one that any read would update.
for path in paths:
    os.utime(path, ns=(0, os.lstat(path).st_mtime_ns), follow_symlinks=False)

# This writer waits for as long as nobody opens the pipe.
writer = threading.Thread(target=lambda: open("job/pipe", "w").close(), daemon=True)
writer.start()
time.sleep(0.1)

before = times_of(paths)
shown = run("show", "job")
assert shown.returncode == 0, shown
assert run("before", "job", "changed:same.log", "changed:logs/run.log").returncode == 1
assert times_of(paths) == before
assert writer.is_alive(), "the pipe was opened"
assert "during the scan" not in shown.stdout, shown.stdout
assert run("show", "job").stdout == shown.stdout

# While a job is still at work, the scan ends well, and never calls its writing altered.
os.mkdir("busy")
for number in range(2000):
    open(f"busy/quiet{number}", "w").close()
is_done = threading.Event()


def keep_working():
    with open("busy/log", "wb", buffering=0) as busy_log:
        while not is_done.is_set():
            busy_log.write(b"x")
            os.mkdir("busy/scratch")
            os.rename("busy/scratch", "busy/moved")
            os.rmdir("busy/moved")


worker = threading.Thread(target=keep_working, daemon=True)
worker.start()
reports = [run("show", "busy") for _ in range(10)]
is_done.set()
worker.join()
for report in reports:
    # A name that vanished before it could be examined makes the exit code 1.
    assert report.returncode == int("couldn't be read" in report.stdout), report.stderr
    assert "altered" not in report.stdout
    assert not any("quiet" in row and "during" in row for row in report.stdout.splitlines())
assert any("log  [changed during the scan]" in report.stdout for report in reports)
if has_births():
    assert not any("log has an unknown birth time" in report.stdout for report in reports)
