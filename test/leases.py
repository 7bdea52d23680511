#!/usr/bin/env python3
"""Checks that looking doesn't disturb a program that holds a lease, as Samba and nfsd do."""
import ctypes
import fcntl
import os
import signal
import subprocess
import time

from helpers import PROGRAM, has_births, run

os.mkdir("job")
held = os.open("job/held", os.O_CREAT | os.O_RDWR)


def give_up_lease(*_):
    """Any open of the file makes the holder write what it has cached."""
    os.write(held, b"cached")
    fcntl.fcntl(held, fcntl.F_SETLEASE, fcntl.F_UNLCK)


def stat(format):
    return subprocess.check_output(["stat", f"--format={format}", "job/held"], text=True).strip()


signal.signal(signal.SIGIO, give_up_lease)
fcntl.fcntl(held, fcntl.F_SETLEASE, fcntl.F_WRLCK)

before = stat("%.9W %.9Y %.9Z")
shown = run("show", "job")
assert shown.returncode == 0, shown
assert stat("%.9W %.9Y %.9Z") == before, "looking changed the file's times"
assert fcntl.fcntl(held, fcntl.F_GETLEASE) == fcntl.F_WRLCK, "looking broke the lease"
if has_births():
    assert "unknown birth time" not in shown.stdout, shown.stdout

# The lease is taken once the scan is under way.
for number in range(20_000):
    open(f"job/empty{number}", "w").close()
for delay_ms in range(40, 101, 10):
    fcntl.fcntl(held, fcntl.F_SETLEASE, fcntl.F_UNLCK)
    with subprocess.Popen([PROGRAM, "show", "job"], stdout=subprocess.DEVNULL) as scan:
        time.sleep(delay_ms / 1000)
        fcntl.fcntl(held, fcntl.F_SETLEASE, fcntl.F_WRLCK)
        assert scan.wait(timeout=60) == 0
    assert stat("%.9W %.9Y %.9Z") == before, f"a lease taken after {delay_ms} ms was broken"
    assert fcntl.fcntl(held, fcntl.F_GETLEASE) == fcntl.F_WRLCK

# The leased file keeps trading names with a folder, so it may be opened in that folder's place.
AT_FDCWD, RENAME_EXCHANGE = -100, 2
rename = ctypes.CDLL(None).renameat2
os.makedirs("swapped/a")
os.link("job/held", "swapped/b")
for _ in range(40):
    with subprocess.Popen([PROGRAM, "show", "swapped"], stdout=subprocess.DEVNULL) as scan:
        while scan.poll() is None:
            assert rename(AT_FDCWD, b"swapped/a", AT_FDCWD, b"swapped/b", RENAME_EXCHANGE) == 0
    assert scan.returncode in (0, 1)  # It's 1 if the folder was gone before it could be listed.
    assert fcntl.fcntl(held, fcntl.F_GETLEASE) == fcntl.F_WRLCK, "it was opened as a folder"
