#!/usr/bin/env python3
"""Runs both commands on a wide folder, a deep one, and a file with many names."""
import functools
import os
import resource
import subprocess

import helpers
from helpers import has_births

FILES = int(os.environ.get("FILES", 30_000))
LINKS = 5_000
DEPTH = 300  # With these names, the deepest paths are too long for the system to take whole.
run = functools.partial(helpers.run, timeout=300)

os.mkdir("job")
for number in range(FILES):
    if number % 1000 == 0:
        os.mkdir(f"job/batch{number // 1000}")
    open(f"job/batch{number // 1000}/part{number}", "w").close()
for number in range(LINKS):
    os.link("job/batch0/part0", f"job/hard{number}")
    os.symlink("nowhere", f"job/soft{number}")

folder = os.open("job", os.O_RDONLY)
for _ in range(DEPTH):
    os.mkdir("one_level_further_down", dir_fd=folder)
    below = os.open("one_level_further_down", os.O_RDONLY, dir_fd=folder)
    os.close(folder)
    folder = below
os.close(os.open("bottom", os.O_CREAT, dir_fd=folder))

resource.setrlimit(resource.RLIMIT_NOFILE, (DEPTH // 2, DEPTH // 2))
shown = run("show", "job")
assert shown.returncode == 0, shown.stderr
assert "altered" not in shown.stdout

saved = run("show", "job", "--output", "report.txt")
assert (saved.returncode, saved.stdout) == (0, ""), saved.stderr
assert open("report.txt").read() == run("show", "job").stdout

rows = [line for line in shown.stdout.splitlines() if line.startswith("    2")]
entries = 1 + (FILES + 999) // 1000 + FILES + LINKS + DEPTH + 1
for stamp in ["modified", "changed"]:
    assert sum(stamp in row for row in rows) == entries, stamp
if has_births():
    # Only the file at the bottom is out of stat's reach.
    assert sum("born" in row for row in rows) == entries - 1
    assert "/bottom has an unknown birth time" in shown.stdout

# Many names at once. The file with many names passes only by its last.
skips = [f"--skip=hard{number}" for number in range(LINKS) if number != 999]
narrowed = run("show", "job", "--to", "at:9999-01-01T00:00:00Z", "--last", "99999999h",
               "--skip", "batch0", *skips)
assert narrowed.returncode == 0, narrowed.stderr
assert "  hard999 is also batch0/part0, hard0, " in narrowed.stdout
left_out, total = (3_000, 3 * entries - 1) if has_births() else (2_000, 2 * entries)
assert narrowed.stdout.endswith(f"Left out: {left_out} of {total} events, 0 of them in doubt.\n")

asked = run("before", "job", "modified:hard7", f"changed:soft{LINKS - 1}")
assert asked.returncode == 0, asked

# The longest path that stat takes has its birth time, and one that's a byte longer is a gap.
stem = "edge" + ("/" + "d" * 199) * 20
os.makedirs(stem)
folder = os.open(stem, os.O_RDONLY)
for letter, size in [("a", 4_095), ("b", 4_096)]:
    os.close(os.open(letter * (size - len(stem) - 1), os.O_CREAT, dir_fd=folder))
if has_births():
    gaps = run("show", "edge").stdout
    assert gaps.count("unknown birth time") == 1 and "b has an unknown birth time" in gaps

subprocess.run(["rm", "-r", "job", "edge"], check=True)
