#!/usr/bin/env python3
"""Changes a real folder in drawn ways between the two walks, and checks which files are listed."""
import os
import random
import re
import shutil
import subprocess
import sys
from string import ascii_lowercase

from helpers import has_births, run

STAT = shutil.which("stat")
MAKERS = {"file": ": >", "link": "ln -s nowhere", "folder": "mkdir", "pipe": "mkfifo"}
SEVERAL_NAMES = re.compile(r"^  ([a-z])\b.* (is also|was also seen as) ([a-z](?:, [a-z])*)\b", re.M)

# What `stat` does when the first walk runs it.
TIMINGS = {"prompt": "{answer}; {change}", "late": "{change}; {answer}", "silent": "{change}"}


class Job:
    """Writes shell commands, and keeps track of which file each name then means."""

    def __init__(self, rng):
        self.rng, self.kinds, self.file_of = rng, [], {}

    def step(self, actions):
        new = self.rng.choice([name for name in ascii_lowercase if name not in self.file_of])
        action = self.rng.choice(actions) if self.file_of else "make"
        if action == "make":
            self.file_of[new] = len(self.kinds)
            self.kinds.append(self.rng.choice(["file", "file", *MAKERS]))
            return f"{MAKERS[self.kinds[-1]]} {new}"

        old = self.rng.choice(sorted(self.file_of))
        if action == "remove":
            del self.file_of[old]
            return f"rm -r {old}"
        if action == "rename":
            self.file_of[new] = self.file_of.pop(old)
            return f"mv {old} {new}"
        if action == "link" and self.kinds[self.file_of[old]] != "folder":
            self.file_of[new] = self.file_of[old]
            return f"ln -P {old} {new}"
        return f"touch -h {old}"

    def steps(self, count, actions):
        return "\n".join(self.step(actions) for _ in range(count))

    def names(self, file):
        return {name for name, named in self.file_of.items() if named == file}


def check(seed, timing):
    folder, job = f"{timing}{seed}", Job(random.Random(seed))
    os.mkdir(folder)
    subprocess.run(["sh", "-ec", job.steps(6, ["make", "make", "link"])], cwd=folder, check=True)
    os.symlink("nowhere", f"{folder}/_")  # Its birth time makes the first walk end by running stat.
    before = [job.names(file) for file in range(len(job.kinds))]

    changes = job.steps(8, ["make", "make", "remove", "remove", "rename", "link", "touch"])
    with open("bin/stat", "w") as stand_in:
        answer = f'{STAT} "$@"'
        stand_in.write(f"#!/bin/sh\nmkdir {folder}.done || exec {answer}\n")
        stand_in.write(TIMINGS[timing].format(answer=answer, change=f"(cd {folder}\n{changes})"))
    os.chmod("bin/stat", 0o755)
    after = [job.names(file) for file in range(len(job.kinds))]
    before += [set()] * (len(after) - len(before))
    files = [early | late for early, late in zip(before, after) if early | late]

    path = f"{os.getcwd()}/bin:{os.environ['PATH']}"
    ran = run("show", folder, env={**os.environ, "PATH": path})
    assert ran.returncode == 0, ran
    shown = ran.stdout
    story = f"seed {seed}\n{changes}\n{shown}"

    # Only a file that was gone before stat could answer, and isn't a folder, has no birth time.
    gone = [kind for kind, early, late in zip(job.kinds, before, after) if early and not late]
    unknown = 0 if timing == "prompt" else sum(kind != "folder" for kind in gone)
    assert shown.count("has an unknown birth time") == unknown, story

    # Each file has its own rows, and just its own names.
    for stamp, missing in [("born", unknown), ("modified", 0), ("changed", 0)]:
        rows = re.findall(rf"^    \d\S+ \S+  [a-z, ]*{stamp}[a-z, ]*  [a-z]\b", shown, re.M)
        assert len(rows) == len(files) - missing, f"{len(rows)} of {len(files)} {stamp} in {story}"
    several = SEVERAL_NAMES.findall(shown)
    listed = [(words, {first, *others.split(", ")}) for first, words, others in several]
    assert sorted(sorted(names) for _, names in listed) == sorted(
        sorted(names) for names in files if len(names) > 1
    ), story

    # Names are called one file's without a caveat only if it had them all throughout.
    for words, names in listed:
        assert words != "is also" or (names in before and names in after), story


os.mkdir("bin")
if not has_births():
    print("This disk has no birth times, so files with one inode number can't be told apart.")
    sys.exit()
for seed in range(60):
    for timing in TIMINGS:
        check(seed, timing)
