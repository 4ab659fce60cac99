#!/usr/bin/env python3
"""Starts 64 workers at once, which each read 5,000 files. None of the reads may be missed."""
import os
import subprocess
import sys
from rig import Ask, Watch, expect, make_release, require_fanotify, run, start

require_fanotify()
paths = [f"lib/{number // 10}/{number}.py" for number in range(5000)]
for release in "r1", "r2", "r3":
    files = {path: path * 50 for path in paths}
    make_release(f"releases/{release}", files | {"app.py": release, "form.html": release})

# Every eighth worker takes its form from the next release.
WORKER = """
import sys
for number in range(5000):
    open(f"releases/r1/lib/{number // 10}/{number}.py", "rb").close()
open("releases/r1/app.py").close()
open(f"releases/{sys.argv[1]}/form.html").close()
print("done", flush=True)
sys.stdin.read()
"""
options = ["--releases", "releases", "--tree", os.getpid(), "--state", "state"]
watch = Watch(*options)
forms = ["r2" if number % 8 == 0 else "r1" for number in range(64)]
workers = [start([sys.executable, "-c", WORKER, form], stdin=subprocess.PIPE) for form in forms]
for worker in workers:
    expect(worker.stdout.readline(), "done\n")

# A crowd of askers has to share the work, or the last of them would wait too long.
answers = [ask.answer() for ask in [Ask("--state", "state", "--order") for _ in range(300)]]
expect(answers, [answers[0]] * 300)
expect((answers[0][0], sorted(map(int, answers[0][1]))), (1, sorted(worker.pid for worker in workers[::8])))
answer = Ask("--state", "state").answer()

# The askers are in the tree, but aren't in the answer.
code, report = watch.stop()
expect(answer, (code, report))
expect(code, 1)
for worker, form in zip(workers, forms):
    [line] = [line for line in report if line.startswith(f"Worker {worker.pid} ")]
    ending = "fits r1, by 5,002 files." if form == "r1" else "no single release explains its 5,002 files."
    assert line.endswith(ending), line

# This script is in the tree too. A later run has only the saved evidence to go by.
assert "65 workers, 8 mixed." in report, report
expect(run(*options), (code, report))
