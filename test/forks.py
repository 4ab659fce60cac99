#!/usr/bin/env python3
"""Has real workers fork, which passes their files on."""
from rig import expect, require_fanotify
from scene import MIXED, play

OLD, NEW = "fits r1, by 1 file.", "fits r2, by 1 file."
UNSEEN = "hasn't been seen using a release."


def preloaded_master(scene):
    scene.watch()
    return scene.start("master").do("read app.py")


def old_code_and_a_new_form(scene):
    master = preloaded_master(scene)
    scene.deploy("r2")
    scene.fork(master, "child").do("read form.html")
    expect(scene.stop(), (1, [f"child {MIXED}", f"master {OLD}"], ["master: outdated", "child: mixed"]))


def the_master_ends(scene):
    master = preloaded_master(scene)
    child = scene.fork(master, "child")
    scene.wait()
    master.do("end")
    scene.deploy("r2")
    scene.fork(child, "grandchild").do("read form.html")
    expect(scene.stop(), (1, [f"child {OLD}", f"grandchild {MIXED}"], ["child: outdated", "grandchild: mixed"]))


def the_master_reads_later(scene):
    master = preloaded_master(scene)
    scene.fork(master, "child")
    scene.wait()
    scene.deploy("r2")
    master.do("read form.html")
    expect(scene.stop(), (1, [f"child {OLD}", f"master {MIXED}"], ["master: mixed", "child: outdated"]))


def the_child_runs_exec(scene):
    master = preloaded_master(scene)
    scene.wait()
    scene.deploy("r2")
    scene.fork(master, "child").do("exec", "read app.py", "read form.html")
    expect(scene.stop(), (0, ["child fits r2, by 2 files.", f"master {OLD}"], ["master: outdated"]))


def a_fork_just_after_an_exec(scene):
    master = preloaded_master(scene)
    scene.wait()
    scene.deploy("r2")
    scene.fork(master.do("exec", "read app.py"), "child")
    expect(scene.stop(), (0, [f"child {NEW}", f"master {NEW}"], []))


def between_runs(scene):
    master = scene.start("master").do("hold app.py")
    scene.look()
    master.do("close")
    scene.deploy("r2")
    scene.fork(master, "child").do("hold form.html")
    expect(scene.look(), (1, [f"child {MIXED}", f"master {OLD}"], ["master: outdated", "child: mixed"]))
    expect(scene.look(has_state=False), (0, [f"child {NEW}", f"master {UNSEEN}"], []))


def an_exec_just_after_a_fork(scene):
    master = preloaded_master(scene)
    scene.fork(master, "child")
    master.do("exec")
    scene.wait()
    scene.deploy("r2")
    master.do("exec", "read app.py")
    expect(scene.stop(), (0, [f"child {OLD}", f"master {NEW}"], ["child: outdated"]))


def a_file_that_is_open_at_the_fork(scene):
    scene.watch()
    master = scene.start("master").do("hold app.py")
    child = scene.fork(master, "child")
    master.do("close")
    child.do("close")
    expect(scene.stop(), (0, [f"child {OLD}", f"master {OLD}"], []))


def an_adopted_orphan(scene):
    master = preloaded_master(scene).do("adopt_orphans")
    scene.wait()
    scene.deploy("r2")
    child = scene.fork(master, "child").do("exec")
    orphan = scene.fork(child, "orphan")
    child.do("end")
    orphan.do("read form.html")
    expect(scene.stop(), (0, [f"master {OLD}", f"orphan {NEW}"], ["master: outdated"]))


def a_file_that_the_master_opened_after_the_fork(scene):
    master = scene.start("master")
    scene.fork(master, "child")
    master.do("hold app.py")
    for has_state in False, True, True:
        expect(scene.look(has_state), (0, [f"child {UNSEEN}", f"master {OLD}"], []))


require_fanotify()
play(
    old_code_and_a_new_form,
    the_master_ends,
    the_master_reads_later,
    the_child_runs_exec,
    a_fork_just_after_an_exec,
    between_runs,
    an_exec_just_after_a_fork,
    a_file_that_is_open_at_the_fork,
    an_adopted_orphan,
    a_file_that_the_master_opened_after_the_fork,
)
