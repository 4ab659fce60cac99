#!/usr/bin/env python3
"""A worker reads many files while its descriptors are being listed. None of them may be missed."""
import os
import select
import subprocess
import sys
from rig import Watch, expect, make_release, require_fanotify, start

require_fanotify()
make_release("releases/r1", {f"{number}.py": "" for number in range(10_000)})

WORKER = """
import os, sys
sys.stdin.readline()
for number in range(10_000):
    os.close(os.open(f"releases/r1/{number}.py", os.O_RDONLY))
print("done", flush=True)
sys.stdin.read()
"""
worker = start([sys.executable, "-c", WORKER], stdin=subprocess.PIPE)
watch = Watch("--releases", "releases", "--pid", worker.pid, "--interval", "1ms")

# Both the watch and this script look, as lsof would.
print(file=worker.stdin, flush=True)
while not select.select([worker.stdout], [], [], 0)[0]:
    os.listdir(f"/proc/{worker.pid}/fd")

code, report = watch.stop()
expect((code, report[1].split(") ")[1]), (0, "fits r1, by 10,000 files."))
