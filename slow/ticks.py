#!/usr/bin/env python3
"""Runs thousands of small real jobs, and checks that none is given a finer tick than the kernel's.

    stet build && PROGRAM=tmp/main slow/ticks.py
"""
import collections
import os
import random
import re
import subprocess
import tempfile
import time

PROGRAM = os.environ["PROGRAM"]
JOBS = int(os.environ.get("JOBS", 2_500))
CLOCK_REALTIME_COARSE = 5
REAL_TICK_MS = time.clock_getres(CLOCK_REALTIME_COARSE) * 1000


def write(path, is_fine):
    """Since Linux 6.13, a file whose times have just been read gets a finer one next."""
    with open(path, "ab", buffering=0) as file:
        file.write(b"x")
        if is_fine:
            os.fstat(file.fileno())
            file.write(b"x")


def irregular_job(folder, rng):
    share_of_fine = rng.random() / 2
    for number in range(rng.randint(5, 12)):
        time.sleep(rng.random() * 0.03)
        if rng.random() < 0.3:
            open(f"{folder}/{number}", "w").close()
        else:
            write(f"{folder}/{number}", rng.random() < share_of_fine)


def paced_job(folder, rng):
    """Writes on a beat of whole milliseconds, which a tick of one could be mistaken for."""
    paths = [f"{folder}/{number}" for number in range(rng.randint(6, 14))]
    for path in paths:
        write(path, False)
    beat = rng.choice([1, 2, 3, 5]) * 1_000_000
    due = time.monotonic_ns()
    for path in paths:
        due += beat
        while time.monotonic_ns() < due:
            pass
        write(path, True)


def reported_tick(seed):
    job = paced_job if seed % 5 == 0 else irregular_job
    with tempfile.TemporaryDirectory() as folder:
        job(folder, random.Random(seed))
        shown = subprocess.check_output([PROGRAM, "show", folder], text=True, timeout=60)
    tick = re.search(r"ticked about every ([\d.]+) ms", shown)
    return job.__name__, float(tick[1]) if tick else None


# One job at a time, since one job's fine reading becomes the floor of every other's.
reported = collections.Counter(reported_tick(seed) for seed in range(JOBS))
for (job, tick), count in sorted(reported.items(), key=str):
    print(f"{job}: {count} with {f'a tick of {tick} ms' if tick else 'no visible tick'}")

# The report rounds down to a tenth.
assert all(tick is None or tick + 0.1 > REAL_TICK_MS for _, tick in reported)
