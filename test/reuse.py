#!/usr/bin/env python3
"""Has the kernel give a worker's number to a new process, which must start with no evidence."""
import ctypes
import os
import signal
import struct
import time
from rig import expect, make_release, run, skip


def start_worker(pid, path):
    """Forks a child with this number, or any number if it's 0, that holds the file open."""
    wanted = ctypes.c_int(pid)
    set_tid = (ctypes.addressof(wanted), 1) if pid else (0, 0)
    arguments = struct.pack("10Q", 0, 0, 0, 0, signal.SIGCHLD, 0, 0, 0, *set_tid)
    with open(path):
        child = ctypes.PyDLL(None).syscall(435, arguments, ctypes.c_size_t(len(arguments)))  # clone3
        if child == 0:
            time.sleep(60)
            os._exit(0)
    if child < 0:
        skip("choosing a process's number needs root and Linux 5.5")
    return child


def look_and_end(pid):
    try:
        code, report = run("--releases", "releases", "--pid", pid, "--state", "state")
        return code, report[1].split(") ")[1]
    finally:
        os.kill(pid, signal.SIGKILL)
        os.waitpid(pid, 0)


for name in "r1", "r2":
    make_release(f"releases/{name}", {"app.py": name})

pid = start_worker(0, "releases/r1/app.py")
time.sleep(0.05)  # The kernel counts start times in hundredths of a second.
expect(look_and_end(pid), (0, "fits r1, by 1 file."))
expect(start_worker(pid, "releases/r2/app.py"), pid)
expect(look_and_end(pid), (0, "fits r2, by 1 file."))
