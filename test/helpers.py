"""What the Python scripts share. Each of them runs in an empty folder."""
import ctypes
import os
import struct
import subprocess

PROGRAM = os.environ["PROGRAM"]
IN_OPEN, IN_ISDIR = 0x20, 0x4000_0000


def run(*arguments, env=None, text=True, timeout=60):
    """Runs the built program, and captures what it prints."""
    command = [PROGRAM, *arguments]
    return subprocess.run(command, env=env, capture_output=True, text=text, timeout=timeout)


def has_births():
    """Whether the disk that the script runs on records birth times."""
    return subprocess.check_output(["stat", "--format=%W", "."]).strip() != b"0"


class OpenWatcher:
    """Has the kernel report every open of these folders, or of what's directly in them."""

    def __init__(self, *folders):
        libc = ctypes.CDLL(None)
        self.descriptor = libc.inotify_init1(os.O_NONBLOCK)
        for folder in folders:
            assert libc.inotify_add_watch(self.descriptor, folder.encode(), IN_OPEN) >= 0

    def opened_files(self):
        """What was opened since the last call, other than folders. Fails if not even one was."""
        events, names = os.read(self.descriptor, 1 << 20), []
        while events:
            _, mask, _, size = struct.unpack_from("iIII", events)
            name, events = events[16 : 16 + size].rstrip(b"\0"), events[16 + size :]
            if not mask & IN_ISDIR:
                names.append(name)
        return names
