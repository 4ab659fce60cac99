#!/usr/bin/env python3
"""Moves a link under real workers, and looks at them once."""
import os
import shutil
from rig import Worker, expect, make_release, point, run

odd_name = os.fsdecode(b"two\nlines \xff")
for name in "r1", "r2":
    files = {"app.so": name, "t/form.html": name, "app.log": name, odd_name: name, "lib.so": "same"}
    make_release(f"releases/{name}", files)

point("current", "releases/r1")
torn, lucky, odd = Worker.start(), Worker.start(), Worker.start()
torn.do("map current/app.so")
lucky.do("map current/lib.so")
lucky.do("write current/app.log")  # Neither a log nor a folder is something that it loaded.
lucky.do("hold current/t")
odd.do(f"map current/{odd_name}")

point("current", "releases/r2")
torn.do("hold current/t/form.html")
lucky.do("hold current/t/form.html")
odd.do(f"hold current/{odd_name}")


def look(worker):
    code, lines = run("releases/r1", "releases/r2", "--pid", worker.pid)
    return code, lines[1 : lines.index(f"1 worker, {code} mixed.")]


expect(look(torn), (1, [
    f"Worker {torn.pid} (web) is MIXED: no single release explains its 2 files.",
    "  r1/app.so fits only r1",
    "  r2/t/form.html fits only r2",
]))
expect(look(lucky), (0, [f"Worker {lucky.pid} (web) fits r2, by 2 files."]))
expect(look(odd)[1][1:], ["  r1/two\ufffdlines \ufffd fits only r1", "  r2/two\ufffdlines \ufffd fits only r2"])

# /proc/PID/maps writes a newline as \012, and leaves a real backslash as it is.
for name in "r1", "r2":
    make_release(f"releases/{name}", {r"a\012b": "same"})
lucky.do(r"map releases/r1/a\012b")
expect(look(lucky), (0, [f"Worker {lucky.pid} (web) fits r2, by 3 files."]))

# A file that has been removed still counts.
shutil.rmtree("releases/r1/t")
os.remove("releases/r1/app.so")
os.remove("releases/r2/app.so")
expect(look(torn)[0], 1)
