#!/usr/bin/env python3
"""Deploys under a watch that the deploy itself keeps busy. No read in the new release is missed."""
import time
from rig import expect, require_fanotify
from scene import FULL_SIZE, play


def deploy_and_read(scene, release, workers, path):
    time.sleep(0.5)
    scene.deploy(release)
    for worker in workers:
        worker.do(f"read {path}")
        time.sleep(0.25)
    return scene.running_watch.stop()


def many_releases(scene):
    scene.share_library(50)
    scene.deploy("r50")
    scene.watch_with_state()
    master = scene.start("idle").do("read_all lib", "read app.py")
    for _ in range(63):
        scene.fork(master, "idle")
    workers = [scene.start("late").do("read app.py") for _ in range(20)]
    scene.settle()

    scene.shell("mkdir releases/r51; cp -al releases/r50/lib releases/r51/")
    time.sleep(1)
    scene.make("releases/r51", "app.py", "tpl/new.html")
    result = deploy_and_read(scene, "r51", workers, "tpl/new.html")
    expect(scene.roles_in(*result, "mixed"), (1, ["late"] * 20))
    expect(scene.roles_in(*result, "outdated"), (1, ["idle"] * 64))


def clearing_out(scene):
    for number in range(1, 6):
        scene.make(f"releases/r{number}", "app.py", "form.html")
        scene.shell(f"truncate --size {'1G' if FULL_SIZE else '100M'} releases/r{number}/model")
    scene.make("next", "app.py", "form.html")
    scene.deploy("r5")
    scene.watch_with_state()
    scene.start("holder").do("hold model")
    workers = [scene.start("late").do("read app.py") for _ in range(12)]
    scene.settle()

    scene.shell("rm -r releases/r1; sleep 1; mv next releases/r6")
    result = deploy_and_read(scene, "r6", workers, "form.html")
    expect(scene.roles_in(*result, "mixed"), (1, ["late"] * 12))


require_fanotify()
play(many_releases, clearing_out)
