#!/usr/bin/env python3
"""Plants links in a shared state folder, before and during a watch. Nothing outside may change."""
import contextlib
import itertools
import os
import shutil
import socket
import stat
import subprocess
import threading
import time
from access import DEFAULT, ROOT, make_folder, set_list
from rig import PROGRAM, Watch, Worker, expect, make_release, require_fanotify, run

NAMES = "halfold.sock", "evidence"
FILES = "file", "evidence", "pipe", "live.sock", "stale.sock"
PLANTS = [(os.link, target) for target in FILES] + [(os.symlink, target) for target in [*FILES, "folder", "missing"]]


def describe(path):
    """A hard link itself moves a file's ctime, so that's left out."""
    file = os.lstat(path)
    contents = open(path, "rb").read() if stat.S_ISREG(file.st_mode) else None
    return file.st_ino, file.st_mode, file.st_uid, file.st_gid, file.st_mtime_ns, os.listxattr(path), contents


def snapshot():
    return {name: describe(f"outside/{name}") for name in [".", *os.listdir("outside")]}


def plant(state, name, link, target):
    link(os.path.abspath(f"outside/{target}"), f"{state}/next")
    os.rename(f"{state}/next", f"{state}/{name}")
    if os.path.lexists(f"{state}/next"):  # It's left if the two are one file.
        os.remove(f"{state}/next")


def watch_briefly(state, name):
    command = [PROGRAM, *options, "--state", state, "--for", "1ms"]
    code = subprocess.run(command, capture_output=True, timeout=20).returncode
    assert code == 0 or (code, name) == (2, "evidence"), code  # Damaged evidence is an error.


def beforehand(state, name, *planted):
    plant(state, name, *planted)
    watch_briefly(state, name)


def meanwhile(state, *planted):
    watch = Watch(*options, "--state", state, stderr=subprocess.DEVNULL)
    plant(state, *planted)
    watch.stop()


def again_and_again(state, name, *planted):
    """The link comes and goes, so that it can arrive between any two of the watch's steps."""
    def race():
        while not is_over.is_set():
            with contextlib.suppress(FileNotFoundError):
                # The socket is only worth replacing once it has been made.
                if name == "evidence" or os.lstat(f"{state}/{name}"):
                    plant(state, name, *planted)
                    time.sleep(0.0001 if name == "evidence" else 0.002)
                    os.remove(f"{state}/{name}")

    is_over = threading.Event()
    racer = threading.Thread(target=race)
    racer.start()
    try:
        for _ in range(10):
            watch_briefly(state, name)
    finally:
        is_over.set()
        racer.join()


def check(timing, name, link, target, has_list):
    state = make_folder("state", ROOT, 0o770)
    if has_list:
        set_list(state, DEFAULT, guest=5)
    with open("outside/pipe", "w") as writer:
        writer.write("unread")
    before = snapshot()
    timing(state, name, link, target)
    case = timing.__name__, name, link.__name__, target, has_list
    expect((case, os.read(reader, 99), snapshot()), (case, b"unread", before))
    shutil.rmtree(state)


require_fanotify()
make_release("r1", {"app.py": "app"})
worker = Worker.start()
worker.do("hold r1/app.py")
options = ["r1", "--pid", str(worker.pid)]

expect(run(*options, "--state", "outside")[0], 0)
make_release("outside", {"file": "secret"})
os.mkdir("outside/folder")
os.mkfifo("outside/pipe")
reader = os.open("outside/pipe", os.O_RDONLY | os.O_NONBLOCK)
live = socket.create_server("outside/live.sock", family=socket.AF_UNIX, backlog=4096)
socket.create_server("outside/stale.sock", family=socket.AF_UNIX).close()
for name in os.listdir("outside"):
    os.chmod(f"outside/{name}", 0o600)

for has_list, timing, name, planted in itertools.product(
    [False, True], [beforehand, meanwhile, again_and_again], NAMES, PLANTS
):
    check(timing, name, *planted, has_list)
