#!/usr/bin/env python3
"""A file counts exactly if a worker opened it only for reading, whoever is the last to close it."""
import itertools
import os
import subprocess
import sys
import time
from rig import Watch, expect, make_release, require_fanotify, start

# The helper isn't a worker. It shares the open file, and says when it has done its part.
WORKER = """
import ctypes, os, sys, time
path, mode, ending = sys.argv[1:]
sys.stdin.readline()
fd = os.open(path, getattr(os, mode))
(wait, go), (done, tell) = os.pipe(), os.pipe()
if os.fork() == 0:
    os.read(wait, 1)
    if ending == "helper maps":
        access = 1 if mode == "O_RDONLY" else 3  # PROT_READ, and PROT_WRITE
        ctypes.CDLL(None).mmap(None, ctypes.c_size_t(1), access, 1, fd, ctypes.c_long(0))  # MAP_SHARED
    if ending == "helper exits":
        os._exit(0)
    if ending != "helper keeps":
        os.close(fd)
    os.close(tell)
    sys.stdin.read()
    os._exit(0)

if not ending.startswith("worker"):
    os.close(fd)
os.close(tell)
os.write(go, b"!")
os.read(done, 1)
if ending == "worker closes":
    os.close(fd)
print("done", flush=True)
sys.stdin.read()
"""
modes = ["O_RDONLY", "O_WRONLY", "O_RDWR"]
endings = ["worker closes", "worker keeps", "helper closes", "helper exits", "helper keeps", "helper maps"]
cases = list(itertools.product(["early", "at the last moment"], modes, endings))

require_fanotify()
paths = [f"releases/r1/{number}" for number in range(len(cases))]
make_release("releases/r1", {os.path.basename(path): "text" for path in paths})
workers = [
    start([sys.executable, "-c", WORKER, path, mode, ending], stdin=subprocess.PIPE)
    for path, (_, mode, ending) in zip(paths, cases)
]
watch = Watch("--releases", "releases", *(f"--pid={worker.pid}" for worker in workers))


def play(moment):
    for worker, path, (when, _, _) in zip(workers, paths, cases):
        if when == moment:
            print(file=worker.stdin, flush=True)
            expect(worker.stdout.readline(), "done\n")
            open(path).close()  # Another's read says nothing of how the worker opened it.


play("early")
time.sleep(4)
play("at the last moment")
_, report = watch.stop()

wrong = []
for worker, (when, mode, ending) in zip(workers, cases):
    [line] = [line for line in report if line.startswith(f"Worker {worker.pid} ")]
    if not line.endswith("fits r1, by 1 file." if mode == "O_RDONLY" else "hasn't been seen using a release."):
        wrong.append(f"{mode}, {ending}, {when}: {line}")
assert not wrong, "\n".join(wrong)
