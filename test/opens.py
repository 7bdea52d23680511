#!/usr/bin/env python3
"""Has the kernel report every open in a folder, by the program or a child. Only folders may be."""
import ctypes
import os
import struct
import subprocess

PROGRAM = os.environ["PROGRAM"]
IN_OPEN, IN_ISDIR = 0x20, 0x4000_0000
libc = ctypes.CDLL(None)


def check(*arguments, path=os.environ["PATH"], codes=(0,)):
    ran = subprocess.run([PROGRAM, *arguments], env={"PATH": path}, capture_output=True, timeout=60)
    assert ran.returncode in codes and not ran.stderr, ran

    events = os.read(watcher, 1 << 20)  # This fails if not even a folder was reported.
    while events:
        _, mask, _, size = struct.unpack_from("iIII", events)
        name, events = events[16 : 16 + size].rstrip(b"\0"), events[16 + size :]
        assert mask & IN_ISDIR, f"{arguments} opened {name}"


os.makedirs("job/logs")
for name in ["job/in.csv", "job/logs/run.log"]:
    open(name, "w").close()
os.link("job/in.csv", "job/logs/input")
os.symlink("logs/run.log", "job/latest")
os.mkfifo("job/pipe")

watcher = libc.inotify_init1(os.O_NONBLOCK)
for folder in [b"job", b"job/logs"]:
    assert libc.inotify_add_watch(watcher, folder, IN_OPEN) >= 0

for path in [os.environ["PATH"], os.path.abspath("no_stat_here")]:
    check("show", "job", path=path)
    check("before", "job", "changed:in.csv", "changed:logs/input", path=path, codes=(1,))
