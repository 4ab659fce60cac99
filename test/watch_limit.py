#!/usr/bin/env python3
"""Has the system refuse a watch any inotify watches, and counts those that another one takes."""
import ctypes
import errno
import glob
import os
import platform
import struct
import subprocess
import time
from rig import expect, require_fanotify, skip
from scene import play

ADD_WATCH = {"x86_64": 254, "aarch64": 27}.get(platform.machine())


def refuse_watches():
    """Other programs share the allowance, so a seccomp filter refuses this process alone."""
    steps = [(0x20, 0, 0, 0), (0x15, 0, 1, ADD_WATCH), (6, 0, 0, 0x50000 | errno.ENOSPC), (6, 0, 0, 0x7FFF0000)]
    program = ctypes.create_string_buffer(b"".join(struct.pack("HBBI", *step) for step in steps))
    assert ctypes.CDLL(None).prctl(22, 2, struct.pack("HP", len(steps), ctypes.addressof(program))) == 0


def expect_warning(errors, release):
    assert any(release in line and "fs.inotify.max_user_watches" in line for line in errors.splitlines()), errors


def at_the_limit(scene):
    scene.shell("rm -r releases/r2")
    scene.watch_with_state(preexec_fn=refuse_watches, stderr=subprocess.PIPE)
    worker = scene.start("W").do("hold app.py")
    scene.make("releases/r2", "app.py")
    time.sleep(1)
    scene.make("releases/r2", "tpl/x.html")
    time.sleep(1)
    scene.deploy("r2")
    time.sleep(2)
    worker.do("read tpl/x.html")

    # The read may have been heard, if the folder was there when the release was found.
    ask = scene.ask()
    code, report = ask.answer()
    expect(code, 1 if "1 worker, 1 mixed." in report else 3)
    expect_warning(ask.errors, "r2")
    expect(scene.running_watch.stop(), (code, report))
    expect_warning(scene.running_watch.process.stderr.read(), "r2")


def ignored_folders(scene):
    for release in range(1, 11):
        for number in range(2000):
            os.makedirs(f"{scene.folder}/releases/r{release}/node_modules/{number}")
    scene.watch("--ignore", "node_modules")
    pid = scene.running_watch.process.pid
    queues = [fd for fd in glob.glob(f"/proc/{pid}/fd/*") if "inotify" in os.path.realpath(fd)]
    expect(sum(open(fd.replace("/fd/", "/fdinfo/")).read().count("inotify wd:") for fd in queues), 10)


require_fanotify()
if not ADD_WATCH:
    skip("the number of inotify_add_watch isn't known for this processor")
play(at_the_limit, ignored_folders)
