#!/usr/bin/env python3
"""Starts 64 workers at once, which each read 5,000 files. None of the reads may be missed."""
import os
import subprocess
import sys
from large_app import FORMS, LOADING, VERDICT_BY_FORM, make_releases
from rig import Ask, Watch, expect, require_fanotify, run, start, verdicts_in

require_fanotify()
make_releases("r1", "r2", "r3")

WORKER = LOADING + """
load_old_code()
open(f"releases/{sys.argv[1]}/form.html").close()
print("done", flush=True)
sys.stdin.read()
"""
options = ["--releases", "releases", "--tree", os.getpid(), "--state", "state"]
watch = Watch(*options)
workers = [start([sys.executable, "-c", WORKER, form], stdin=subprocess.PIPE) for form in FORMS]
for worker in workers:
    expect(worker.stdout.readline(), "done\n")

# A crowd of askers has to share the work, or the last of them would wait too long.
answers = [ask.answer() for ask in [Ask("--state", "state", "--order") for _ in range(300)]]
expect(answers, [answers[0]] * 300)
expect((answers[0][0], sorted(map(int, answers[0][1]))), (1, sorted(worker.pid for worker in workers[::8])))
answer = Ask("--state", "state").answer()

# The askers are in the tree, but aren't in the answer.
code, report = watch.stop()
expect(answer, (code, report))
expect(code, 1)
verdicts = verdicts_in(report)
expect([verdicts[worker.pid] for worker in workers], [VERDICT_BY_FORM[form] for form in FORMS])

# This script is in the tree too. A later run has only the saved evidence to go by.
assert "65 workers, 8 mixed." in report, report
expect(run(*options), (code, report))
