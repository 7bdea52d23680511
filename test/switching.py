#!/usr/bin/env python3
"""Saves while another program keeps switching FILE, or a link on the way to it, at a drawn pace."""
import os
import random
import subprocess
import sys
from concurrent.futures import ProcessPoolExecutor
from pathlib import Path

from helpers import PROGRAM

TOP = os.getcwd()
RUNS = 150
PLAIN, FRESH = "a regular file", "a folder that's made in job during the run"

# FILE, and what lnk is by turns. `chain` is a link to lnk, and `through` is one to lnk/log.
SWITCHES = [
    ("lnk", "outside", "job/log"),
    ("lnk", "out/log", "job/missing"),
    ("lnk", PLAIN, "job/log"),
    ("chain", "out/log", "job/log"),
    ("lnk/log", "out", "job"),
    ("lnk/sub/new", "out", "job"),
    ("through", "out", "job"),
    ("lnk/new", "out", FRESH),
]


def switch(target):
    if target == FRESH:
        target = f"job/sub/{len(os.listdir('job/sub'))}"
        os.mkdir(target)
    if target == PLAIN:
        Path("next").touch()
    else:
        os.symlink(target, "next")
    os.rename("next", "lnk")


def evidence(paths):
    return {path: (path.stat().st_mtime_ns, path.stat().st_ctime_ns) for path in paths}


def check(number):
    file, *targets = SWITCHES[number]
    rng = random.Random(number)
    for folder in ["job/sub", "out/sub"]:
        os.makedirs(f"{TOP}/{number}/{folder}")
    os.chdir(f"{TOP}/{number}")
    Path("job/log").write_text("failed\n")
    os.symlink("lnk", "chain")
    os.symlink("lnk/log", "through")
    watched = [Path("job"), Path("job/log")] + [Path("job/sub")] * (FRESH not in targets)
    untouched = evidence(watched)

    for _ in range(RUNS):
        pace = rng.choice([1, 1_000, 10_000, 30_000])
        command = [PROGRAM, "show", "job", "--output", file]
        with subprocess.Popen(command, stderr=subprocess.DEVNULL) as run:
            while run.poll() is None:
                for target in targets:
                    switch(target)
                    sum(range(rng.randrange(pace)))

        story = f"{file}, with lnk switched between {targets}"
        assert evidence(watched) == untouched, f"saving to {story} changed the folder"
        assert run.returncode in (0, 2), story
        if FRESH in targets:
            for fresh in Path("job/sub").iterdir():
                assert not os.listdir(fresh), f"{story} was saved in the folder"
                fresh.rmdir()

    # Once the link holds still, the report is saved.
    switch(targets[0])
    subprocess.run(command, check=True)
    assert "TIMELINE" in Path(file).read_text()


with ProcessPoolExecutor(2) as pool:
    failures = [run.exception() for run in [pool.submit(check, n) for n in range(len(SWITCHES))]]
sys.exit("\n".join(repr(failure) for failure in failures if failure) or None)
