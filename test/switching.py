#!/usr/bin/env python3
"""Saves while another program keeps switching the link that FILE is."""
import os
import subprocess
from pathlib import Path

PROGRAM = os.environ["PROGRAM"]

os.mkdir("job")
Path("job/log").write_text("failed\n")
os.symlink("outside", "lnk")
for _ in range(150):
    with subprocess.Popen([PROGRAM, "show", "job", "--output", "lnk"]) as run:
        while run.poll() is None:
            for target in ["job/log", "outside"]:
                os.symlink(target, "next")
                os.rename("next", "lnk")
    assert Path("job/log").read_text() == "failed\n", "the report replaced job/log"
    assert run.returncode in (0, 2)
