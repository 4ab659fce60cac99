#!/usr/bin/env python3
"""Has real workers reload by exec, which clears their files."""
from rig import expect, require_fanotify
from scene import MIXED, play


def server_after_deploy(scene, *orders):
    scene.watch()
    server = scene.start("server").do(*orders)
    scene.wait()
    scene.deploy("r2")
    return server


def reloads(scene):
    server_after_deploy(scene, "read app.py").do("exec", "read app.py")
    expect(scene.stop(), (0, ["server fits r2, by 1 file."], []))


def reloads_from_a_thread(scene):
    server_after_deploy(scene, "read app.py").do("exec_in_a_thread", "read app.py")
    expect(scene.stop(), (0, ["server fits r2, by 1 file."], []))


def reloads_and_reads_nothing(scene):
    server_after_deploy(scene, "read app.py").do("exec")
    expect(scene.stop(), (3, ["server hasn't been seen using a release."], []))


def still_holds_an_old_file(scene):
    server_after_deploy(scene, "hold app.py", "keep_across_exec").do("exec", "read form.html")
    expect(scene.stop(), (1, [f"server {MIXED}"], ["server: mixed"]))


def has_an_old_file_closed_by_the_exec(scene):
    server_after_deploy(scene, "hold app.py").do("exec", "read form.html")
    expect(scene.stop(), (0, ["server fits r2, by 1 file."], []))


def reloads_between_runs(scene):
    server = scene.start("server").do("hold app.py")
    expect(scene.look(), (0, ["server fits r1, by 1 file."], []))
    scene.deploy("r2")
    server.do("exec", "hold form.html")
    expect(scene.look(), (0, ["server fits r2, by 1 file."], []))


require_fanotify()
play(
    reloads,
    reloads_from_a_thread,
    reloads_and_reads_nothing,
    still_holds_an_old_file,
    has_an_old_file_closed_by_the_exec,
    reloads_between_runs,
)
