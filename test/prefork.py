#!/usr/bin/env python3
"""A master preloads 5,000 files and at once forks 64 children, which must each inherit them all."""
import subprocess
import sys
from rig import Watch, expect, make_release, require_fanotify, run, start

require_fanotify()
paths = [f"lib/{number // 10}/{number}.py" for number in range(5000)]
for release in "r1", "r2":
    files = {path: path * 50 for path in paths}
    make_release(f"releases/{release}", files | {"app.py": release, "form.html": release})

# Every eighth child takes its form from the next release.
MASTER = """
import os, sys
sys.stdin.readline()
for number in range(5000):
    open(f"releases/r1/lib/{number // 10}/{number}.py", "rb").close()
open("releases/r1/app.py").close()
for number in range(64):
    if os.fork() == 0:
        form = "r2" if number % 8 == 0 else "r1"
        open(f"releases/{form}/form.html").close()
        os.write(1, f"{os.getpid()} {form}\\n".encode())
        break
sys.stdin.read()
"""
master = start([sys.executable, "-c", MASTER], stdin=subprocess.PIPE)
options = ["--releases", "releases", "--tree", master.pid, "--state", "state"]
watch = Watch(*options)
print(file=master.stdin, flush=True)
children = [master.stdout.readline().split() for _ in range(64)]

code, report = watch.stop()
verdicts = {line.split()[1]: line.split(") ")[1] for line in report if line.startswith("Worker")}
endings = {"r1": "fits r1, by 5,002 files.", "r2": "is MIXED: no single release explains its 5,002 files."}
expected = {pid: endings[form] for pid, form in children} | {str(master.pid): "fits r1, by 5,001 files."}
expect((code, verdicts), (1, expected))
expect(run(*options), (code, report))
