#!/usr/bin/env python3
"""Runs the example in README.md as it's shown, and compares what it prints."""
import contextlib
import os
import re
import signal
from rig import PROGRAM, expect, require_fanotify, start

README = open(os.path.join(os.path.dirname(os.path.abspath(__file__)), "../README.md")).read()


def blocks(kind):
    return "".join(re.findall(rf"(?ms)^```{kind}\n(.*?)^```$", README))


def without_numbers(text):
    return re.sub(r"\d+ \(demo-worker\)", "(demo-worker)", text)


require_fanotify()
os.mkdir("out")
os.symlink(PROGRAM, "out/halfold")
shell = start(["sh", "-c", blocks("sh")], start_new_session=True)
try:
    printed = shell.communicate(timeout=200)[0]
finally:
    with contextlib.suppress(ProcessLookupError):
        os.killpg(shell.pid, signal.SIGKILL)

assert "is MIXED" in printed, printed
expect((shell.returncode, without_numbers(printed)), (0, without_numbers(blocks("text"))))
