#!/usr/bin/env python3
"""Deploys a release during a watch, under workers that close each file at once."""
import os
from rig import Watch, Worker, expect, make_release, point, require_fanotify

require_fanotify()
name = f"w{os.getpid()}"
make_release("releases/r1", {"app.py": "old", "lib.py": "same", "t/form.html": "old", "log": "1"})
point("current", "releases/r1")
watch = Watch("--releases", "releases", "--current", "current", "--name", name, "--interval", "0.1s")
expect(watch.news, ["No restart is suggested."])

torn, lucky, backup = Worker.start(name), Worker.start(name), Worker.start("backup")
lucky.do("read current/lib.py")
lucky.do("write current/log")
torn.do("read current/app.py")
backup.do("read current/app.py")

# The release is found while it's half unpacked.
make_release("releases/r2", {"app.py": "new", "lib.py": "same", "log": "2"})
point("current", "releases/r2")
expect(watch.next_news(), ["Restart in this order:", f"  1. {torn.pid} ({name}): outdated"])
make_release("releases/r2", {"t/form.html": "new"})
point("current", "releases/r1")
expect(watch.next_news(), ["No restart is suggested."])
point("current", "releases/r2")
watch.next_news()

for worker in lucky, backup, torn:
    worker.do("read current/t/form.html")
conflict = [
    f"Worker {torn.pid} ({name}) is MIXED: no single release explains its 2 files.",
    "  r1/app.py fits only r1",
    "  r2/t/form.html fits only r2",
]
order = ["Restart in this order:", f"  1. {torn.pid} ({name}): mixed"]
expect(watch.next_news(), conflict + order)

# A read just before the signal still counts.
lucky.do("read current/app.py")
code, report = watch.stop()
expect(code, 1)
expect(report[-3:], ["2 workers, 1 mixed."] + order)
assert f"Worker {lucky.pid} ({name}) fits r2, by 3 files." in report, report
