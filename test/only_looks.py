#!/usr/bin/env python3
"""Checks that no worker is signaled or held up, and that no release is changed."""
import os
import signal
import subprocess
import sys
from rig import Watch, expect, make_release, point, require_fanotify, run, start

# Blocked signals stay pending, so the worker can list all that it was ever sent. The alarm ends one
# that's held up, and SIGSTOP or SIGKILL would keep it from answering.
WORKER = """
import signal, sys
signal.pthread_sigmask(signal.SIG_BLOCK, signal.valid_signals() - {signal.SIGALRM})
signal.alarm(60)
held = [open("releases/r1/app.py"), open("releases/r2/form.html")]
print("ready", flush=True)
for line in sys.stdin:
    for _ in range(int(line)):
        open("releases/r1/app.py").close()
        open("releases/r2/pipe").close()
    print(sorted(signal.sigpending()), flush=True)
"""


def signals_after_reading(times):
    print(times, file=worker.stdin, flush=True)
    return worker.stdout.readline()


def snapshot():
    """Any change to a file's bytes, names, mode or owner moves its ctime."""
    paths = ["current", "releases"]
    for folder, folders, files in os.walk("releases"):
        paths += [f"{folder}/{name}" for name in folders + files]
    return {path: (os.lstat(path).st_ino, os.lstat(path).st_ctime_ns) for path in paths}


make_release("releases/r1", {"app.py": "old", "form.html": "old"})
make_release("releases/r2", {"app.py": "new", "form.html": "new", "pipe": "a file here"})
os.mkfifo("releases/r1/pipe")
point("current", "releases/r2")
os.mkdir("linked")
os.symlink("../releases/r1/evidence", "linked/evidence")
before = snapshot()

worker = start([sys.executable, "-c", WORKER], stdin=subprocess.PIPE)
expect(worker.stdout.readline(), "ready\n")
options = ["--releases", "releases", "--current", "current", "--pid", worker.pid]

expect(run(*options)[0], 1)
expect(run(*options, "--state", "state")[0], 1)
for state in "releases/r1", "current/a/b", "releases/state", "releases/r1/new/../../../state", "linked":
    expect((state, run(*options, "--state", state)[0]), (state, 2))
expect(signals_after_reading(0), "[]\n")
expect(snapshot(), before)

# The worker reads on while the watch is frozen.
require_fanotify()
watch = Watch(*options, "--state", "state")
watch.process.send_signal(signal.SIGSTOP)
expect(signals_after_reading(1000), "[]\n")
watch.process.send_signal(signal.SIGCONT)
code, report = watch.stop()
expect((code, report[2].split(") ")[1]), (1, "is MIXED: no single release explains its 3 files."))
expect(signals_after_reading(0), "[]\n")
expect(snapshot(), before)
