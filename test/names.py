#!/usr/bin/env python3
"""Checks on drawn names that all of each can be seen, and that bash reads it back exactly."""
import os
import random
import re
import subprocess

from helpers import has_births, run

VISIBLE = "af0 -=#~*!$`'\"\\é日"
HIDDEN = "\x01\t\n\x7f\xa0\xad\u200b\u200d\u202e\u3000\u3164\ufe0f\ufeff\U000e0041\U0010feff"
PIECES = [char.encode() for char in VISIBLE + HIDDEN] + [b"\xff", b"\xe2\x80"]


def visible_output(*arguments):
    ran = run(*arguments, text=False)
    printed = (ran.stdout + ran.stderr).decode()
    unexpected = {char for char in printed if not " " <= char <= "~"} - set(VISIBLE + "\n")
    assert not unexpected, ascii(unexpected)
    return printed


def pasted(words):
    script = "printf '%s\\0' " + " ".join(words)
    return subprocess.check_output(["bash"], input=script.encode(), cwd="job").split(b"\0")[:-1]


rng = random.Random(1)
names = sorted({b"".join(rng.choices(PIECES, k=rng.randint(1, 4))) for _ in range(1000)})

# Each file is altered, and has a link in the folder and one outside, so most sections name it.
os.makedirs("job/links")
os.mkdir("elsewhere")
for name in names:
    open(b"job/" + name, "w").close()
    os.utime(b"job/" + name, (0, 4_000_000_000))
    os.link(b"job/" + name, b"job/links/" + name)
    os.link(b"job/" + name, b"elsewhere/" + name)

shown = visible_output("show", "job")
pairs = re.findall(r"^  (.*) is also (.*)$", shown, re.M)
listed = pasted(word for pair in pairs for word in pair)
assert sorted(listed) == sorted(names + [b"links/" + name for name in names])
if has_births():
    assert "birth time" not in shown, shown

for name in rng.sample(names, 10):
    answer = visible_output("before", "job", b"changed:" + name, b"changed:links/" + name)
    assert pasted(re.findall(r"^  \d\S+ \S+  changed   (.*)$", answer, re.M)) == [
        name,
        b"links/" + name,
    ], answer
    refusal = visible_output("before", "job", b"born:gone/" + name, "born:.")
    assert pasted(re.findall(r"timeline: (.*) isn't in", refusal)) == [b"gone/" + name], refusal
