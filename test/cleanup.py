#!/usr/bin/env python3
"""Finishes a release late and removes the old one bit by bit, under a watch of real workers."""
import os
import shutil
from rig import Watch, Worker, expect, make_release, point, require_fanotify

require_fanotify()
name = f"w{os.getpid()}"
make_release("releases/r1", {"app.py": "old", "lib.py": "same", "late.py": "same"})
make_release("releases/r2", {"app.py": "new", "lib.py": "same"})
point("current", "releases/r1")
watch = Watch("--releases", "releases", "--current", "current", "--name", name, "--interval", "0.1s")

worker = Worker.start(name)
outdated = ["Restart in this order:", f"  1. {worker.pid} ({name}): outdated"]
worker.do("read current/late.py")
point("current", "releases/r2")
expect(watch.next_news(), outdated)
make_release("releases/r2", {"late.py": "same"})
expect(watch.next_news(), ["No restart is suggested."])

# The watch has never read r1's lib.py, and has to remember that there was one.
worker.do("read releases/r1/app.py")
expect(watch.next_news(), outdated)
os.remove("releases/r1/lib.py")
worker.do("read current/lib.py")
point("current", "releases/r1")
expect(watch.next_news(), ["No restart is suggested."])
point("current", "releases/r2")
expect(watch.next_news(), outdated)
shutil.rmtree("releases/r1")

code, report = watch.stop()
undecided = f"Worker {worker.pid} ({name}) is undecided: some of its files couldn't be compared with r1."
expect((code, report[2]), (3, undecided))
