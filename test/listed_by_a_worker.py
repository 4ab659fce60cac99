#!/usr/bin/env python3
"""One worker keeps listing another's descriptors. Each must answer for its own reads alone."""
import subprocess
import sys
from rig import Watch, expect, make_release, point, require_fanotify, start, verdicts_in

require_fanotify()
for name in "r1", "r2":
    make_release(f"releases/{name}", {"app.py": name, "form.html": name})
make_release("releases/r2", {f"{number}.py": "" for number in range(10_000)})
point("current", "releases/r1")

READER = """
import os, sys
sys.stdin.readline()
for number in range(10_000):
    os.close(os.open(f"current/{number}.py", os.O_RDONLY))
print("done", flush=True)
sys.stdin.read()
"""
LISTER = """
import contextlib, os, sys
folder = f"/proc/{sys.argv[1]}/fd"
sys.stdin.readline()
open("current/app.py").close()
print("done", flush=True)
while os.path.exists(folder):
    with contextlib.suppress(OSError):
        for name in os.listdir(folder):
            os.readlink(f"{folder}/{name}")
"""
reader = start([sys.executable, "-c", READER], stdin=subprocess.PIPE)
lister = start([sys.executable, "-c", LISTER, str(reader.pid)], stdin=subprocess.PIPE)
watch = Watch("--releases", "releases", "--current", "current", "--pid", reader.pid, "--pid", lister.pid)


def have_read(worker):
    print(file=worker.stdin, flush=True)
    expect(worker.stdout.readline(), "done\n")


have_read(lister)
point("current", "releases/r2")
have_read(reader)

code, report = watch.stop(after=3)
expect(verdicts_in(report), {lister.pid: "fits r1, by 1 file.", reader.pid: "fits r2, by 10,000 files."})
expect((code, report[-2]), (0, "Restart in this order:"))
assert report[-1].startswith(f"  1. {lister.pid} ") and report[-1].endswith(": outdated"), report
