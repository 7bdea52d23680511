#!/usr/bin/env python3
"""Checks that a `stat` in the folder under review isn't run, though PATH leads to it."""
import os
import subprocess
from pathlib import Path

PROGRAM = os.environ["PROGRAM"]
TOP = os.getcwd()

for folder in ["job/bin", "links"]:
    os.makedirs(folder)
Path("job/log").write_text("failed\n")
Path("job/bin/stat").write_text(f'#!/bin/sh\necho ran >> {TOP}/job/log\n')
os.chmod("job/bin/stat", 0o755)
os.symlink("job/bin", "alias")
os.symlink("../job/bin/stat", "links/stat")

for first in ["job/bin", "alias", "links"]:
    env = {"PATH": f"{TOP}/{first}:{os.environ['PATH']}"}
    shown = subprocess.run([PROGRAM, "show", "job"], env=env, capture_output=True, text=True)
    asked = subprocess.run([PROGRAM, "before", "job", "born:log", "changed:."], env=env)
    assert Path("job/log").read_text() == "failed\n", f"the job's stat was run through {first}"
    assert (shown.returncode, asked.returncode) == (0, 3)
    assert "stat wasn't run" in shown.stdout
