#!/usr/bin/env python3
"""Asks a watch whose answers take seconds. The verdicts are those that it gives when nobody asks."""
import concurrent.futures
import time
from rig import expect, require_fanotify
from scene import LIBRARY, play


def start_crowd(scene):
    """64 workers are mixed, by the whole library. The link is at the last of 20 releases."""
    scene.share_library(19)
    scene.make("releases/r20", "app.py", "form.html", *LIBRARY)
    scene.deploy("r20")
    scene.watch_with_state()
    master = scene.start("crowd").do("read_all ../r19/lib", "read app.py")
    for _ in range(63):
        scene.fork(master, "crowd")
    scene.settle()


def deploying_meanwhile(scene):
    start_crowd(scene)
    worker = scene.start("W").do("read app.py")
    scene.make("next", "app.py", "form.html")
    ask = scene.ask()
    time.sleep(1)
    scene.shell("mv next releases/r21")
    scene.deploy("r21")
    time.sleep(1)
    worker.do("read form.html")
    expect(ask.answer()[0], 1)
    expect(scene.roles_in(*scene.ask("--pid", worker.pid).answer(), "mixed"), (1, ["W"]))


def running_exec_meanwhile(scene):
    def reload(number):
        time.sleep(0.7 * number)
        worker = workers[number].do("read ../r19/app.py")
        time.sleep(1.5)
        worker.do("exec", "read form.html")

    start_crowd(scene)
    workers = [scene.start("W") for _ in range(10)]
    wait = scene.ask("--wait", "12s")
    with concurrent.futures.ThreadPoolExecutor(10) as pool:
        list(pool.map(reload, range(10)))
    expect(wait.answer()[0], 1)
    verdicts = scene.stop()[1]
    expect([line for line in verdicts if line.startswith("W ")], ["W fits r20, by 1 file."] * 10)


require_fanotify()
play(deploying_meanwhile, running_exec_meanwhile)
