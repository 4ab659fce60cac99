#!/usr/bin/env python3
"""Looks at a worker whose first thread has ended, which empties /proc/PID/maps and /proc/PID/fd."""
import subprocess
import sys
import time
from rig import expect, make_release, run, start

WORKER = """
import ctypes, mmap, sys, threading
form = open("releases/r2/form.html")
with open("releases/r1/app.so") as app:
    ctypes.CDLL(None).mmap(None, ctypes.c_size_t(1), mmap.PROT_READ, mmap.MAP_PRIVATE, app.fileno(), ctypes.c_long(0))
threading.Thread(target=sys.stdin.read).start()
ctypes.CDLL(None).pthread_exit(None)
"""

for name in "r1", "r2":
    make_release(f"releases/{name}", {"app.so": name, "form.html": name})

worker = start([sys.executable, "-c", WORKER], stdin=subprocess.PIPE)
while ") Z " not in open(f"/proc/{worker.pid}/stat").read():
    time.sleep(0.01)

code, report = run("--releases", "releases", "--pid", worker.pid)
expect((code, report[2:4]), (1, ["  r1/app.so fits only r1", "  r2/form.html fits only r2"]))
