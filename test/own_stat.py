#!/usr/bin/env python3
"""Draws the environment that a hook inherits. No file in the folder may be run or opened."""
import os
import random
import shutil
from pathlib import Path

from helpers import OpenWatcher, has_births, run

STAT, TOP = shutil.which("stat"), os.getcwd()
GAP = "stat wasn't run, because the one that PATH leads to is inside the folder"

# Where each entry of PATH finds a `stat` to run. A relative entry is skipped.
ENTRIES = {
    "/job/bin": "inside", "/alias": "inside", "/linked": "inside", "/chained": "inside",
    "/hard": "inside", "/job2/../job/bin/": "inside",
    "/job2": "outside", "/job/away": "outside", "/job/linked": "outside",
    "/missing": None, "/job/data": None, "/job/nested": None, "/dangling": None,
    "job/bin": None, "job2": None, "": None,
}


def write_script(path, line):
    Path(path).write_text(f'#!/bin/sh\n{line}\nexec {STAT} "$@"\n')
    os.chmod(path, 0o755)


def run_watched(env, *arguments):
    ran = run(*arguments, env=env)
    assert Path("job/log").stat().st_size == 0, f"the job's stat was run under {env}"
    opened = watcher.opened_files()
    assert not opened, f"{opened} was opened under {env}"
    return ran


def check(entries, folder="job", variables={}):
    path = ":".join(TOP + entry if entry.startswith("/") else entry for entry in entries)
    env = {"PATH": path, **variables}
    found = next(filter(None, map(ENTRIES.get, entries)), None)
    shown = run_watched(env, "show", folder)
    assert shown.returncode == 0 and (GAP in shown.stdout) == (found == "inside"), (env, shown)
    asked = run_watched(env, "before", folder, "at:2001-01-01T00:00:00Z", "born:log")
    assert asked.returncode == (0 if found == "outside" and has_births() else 3), (env, asked)


for folder in ["job/bin", "job/data", "job/linked", "job/nested/stat", "job2", "linked", "chained",
               "hard", "dangling", "maker"]:
    os.makedirs(folder)
for name in ["job/log", "job/data/stat", "job/bin/libc.so.6"]:
    Path(name).touch()
write_script("job/bin/stat", f"echo ran >> {TOP}/job/log")
write_script("job2/stat", "")
os.link("job/bin/stat", "hard/stat")
for link, target in {
    "alias": "job/bin", "linked/stat": "../job/bin/stat", "chained/stat": "../linked/stat",
    "job/away": "../job2", "job/linked/stat": "../../job2/stat", "dangling/stat": "../job/gone",
    "current": "job",
}.items():
    os.symlink(target, link)

watcher = OpenWatcher("job", "job/bin", "job/data")
for entry in ENTRIES:
    check([entry, "/job2"])
rng = random.Random(0)
for _ in range(60):
    check(rng.sample(list(ENTRIES), 3), rng.choice(["job", "current", f"{TOP}/job/"]))

# The loader would bring the job's code into an outside `stat`.
library = f"{TOP}/job/bin/libc.so.6"
for name, value in [("LD_PRELOAD", library), ("LD_AUDIT", library),
                    ("LD_LIBRARY_PATH", os.path.dirname(library))]:
    check(["/job2"], variables={name: value})

# PATH comes to lead into the folder between the two walks.
write_script("maker/stat", f"{shutil.which('ln')} -s job/bin late; exit")
assert GAP in run_watched({"PATH": f"{TOP}/late:{TOP}/maker"}, "show", "job").stdout
