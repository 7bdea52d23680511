#!/usr/bin/env python3
"""Checks --output on a real disk, and that saving never touches the folder under review."""
import fcntl
import os
import signal
import time
from pathlib import Path

from helpers import run


def show(*arguments):
    return run("show", *arguments, text=False)


def expect_saved(file, *options):
    ran = show("job", *options, "--output", file)
    assert (ran.returncode, ran.stdout, ran.stderr) == (0, b"", b""), ran
    assert Path(file).read_bytes() == show("job", *options).stdout, file


def expect_refusal(culprit, *arguments):
    ran = show(*arguments)
    assert (ran.returncode, ran.stdout) == (2, b"") and culprit in ran.stderr.decode(), ran


def expect_unsaved(file, reason, folder="job"):
    expect_refusal(f"{file}: {reason}", folder, "--output", file)


for folder in ["job/out", "saved"]:
    os.makedirs(folder)
for name in ["job/log", "job/out/a", "job/out2", "saved/old.txt"]:
    Path(name).write_text("old\n")
for link, target in {
    "alias": "job", "to_log": "job/log", "dangling": "job/new", "chained": "dangling",
    "job/away": "../saved", "latest": "saved/latest.txt", "loop": "loop",
}.items():
    os.symlink(target, link)
os.link("job/log", "hard")
os.mkfifo("pipe")

# Any open of the log would break this lease.
signal.signal(signal.SIGIO, lambda *_: fcntl.fcntl(held, fcntl.F_SETLEASE, fcntl.F_UNLCK))
held = os.open("job/log", os.O_RDWR)
fcntl.fcntl(held, fcntl.F_SETLEASE, fcntl.F_WRLCK)
time.sleep(2.1)  # This is long enough for a disk that stores whole seconds.
untouched = show("job").stdout

os.umask(0o002)
expect_saved("report.txt")
assert os.stat("report.txt").st_mode & 0o777 == 0o664
assert show(".", "--only", "report.txt").returncode == 0
os.chmod("report.txt", 0o640)
expect_saved("report.txt", "--only", "out")
assert os.stat("report.txt").st_mode & 0o777 == 0o640
for file in [os.path.abspath("whole.txt"), "-", "odd \udcff", "n" * 255, "job/../beside.txt",
             "job/away/report.txt", "latest", "latest"]:
    expect_saved(file)
assert os.path.islink("latest")

names = sorted(os.listdir())
expect_refusal("out/missing", "job", "--output", "new.txt", "--only", "out/missing")
expect_refusal("new.txt", ".", "--only", "new.txt")
expect_refusal("--output", "job", "--output", "a.txt", "--output", "b.txt")
expect_refusal("--output", "job", "--output", "--only=out")
expect_unsaved("nowhere/report.txt", "no such file or folder")
expect_unsaved("report.txt/a", "it isn't a folder")
for file in ["saved", "saved/", "."]:
    expect_unsaved(file, "it's a folder")
for file in ["loop", "new/"]:
    expect_unsaved(file, "the path or the operation is invalid")
for file in ["pipe", "/dev/null", "/dev/stdout"]:
    expect_unsaved(file, "it's a pipe, a socket or a device")

for folder in ["job", "alias", os.path.abspath("job")]:
    for file in ["job/new", "job/log", "alias/out/new", "saved/../job/new", "to_log", "dangling",
                 "chained"]:
        expect_unsaved(file, "it's inside the folder under review", folder)
    expect_unsaved("hard", "it's a hard link to a file under review", folder)

assert sorted(os.listdir()) == names, "a refused command left something behind"
assert Path("saved/old.txt").read_text() == "old\n"
assert show("job").stdout == untouched, "saving changed the folder's times"
assert fcntl.fcntl(held, fcntl.F_GETLEASE) == fcntl.F_WRLCK, "saving broke the lease"
