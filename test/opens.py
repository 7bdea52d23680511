#!/usr/bin/env python3
"""Has the kernel report every open in a folder, by the program or a child. Only folders may be."""
import os

from helpers import OpenWatcher, run


def check(*arguments, path, code):
    ran = run(*arguments, env={"PATH": path})
    assert ran.returncode == code and not ran.stderr, ran
    opened = watcher.opened_files()
    assert not opened, f"{arguments} opened {opened}"


os.makedirs("job/logs")
for name in ["job/in.csv", "job/logs/run.log"]:
    open(name, "w").close()
os.link("job/in.csv", "job/logs/input")
os.symlink("logs/run.log", "job/latest")
os.mkfifo("job/pipe")

watcher = OpenWatcher("job", "job/logs")
for path in [os.environ["PATH"], os.path.abspath("no_stat_here")]:
    check("show", "job", path=path, code=0)
    check("before", "job", "changed:in.csv", "changed:logs/input", path=path, code=1)
