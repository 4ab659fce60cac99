#!/usr/bin/env python3
"""Asks a running watch about real workers, as a deploy script would."""
import os
import select
import signal
import subprocess
import time
from rig import PROGRAM, Ask, Worker, expect, require_fanotify
from scene import MIXED, play

OLD = "fits r1, by 1 file."


def numbers(*workers):
    return [str(worker.pid) for worker in workers]


def mixed_worker(scene):
    worker = scene.start("W").do("read app.py")
    expect(scene.ask().answer()[0], 0)
    scene.deploy("r2")
    return worker.do("read form.html")


def answers_are_fresh(scene):
    scene.watch_with_state("--interval", "1h")
    worker = scene.start("W").do("read app.py")
    expect(scene.summary(*scene.ask().answer()), (0, [f"W {OLD}"], []))
    scene.deploy("r2")
    code, report = scene.ask().answer()
    expect((report[1], scene.summary(code, report)), ("Current: r2", (0, [f"W {OLD}"], ["W: outdated"])))
    worker.do("read form.html")
    last = scene.ask().answer()
    expect(scene.summary(*last), (1, [f"W {MIXED}"], ["W: mixed"]))
    expect(scene.running_watch.stop(), last)
    expect(scene.running_watch.later_news.count("is MIXED"), 1)


def health_checks(scene):
    """Asks about some workers alone, by --pid."""
    scene.watch_with_state()
    master = scene.start("master").do("read app.py")
    a = scene.fork(master, "A")
    time.sleep(1)
    b = scene.fork(master, "B")
    scene.deploy("r2")
    b.do("read form.html")
    expect(scene.ask("--order").answer(), (1, numbers(master, b, a)))
    code, report = scene.ask("--pid", a.pid).answer()
    expect((code, report[2:]), (0, [
        f"Worker {a.pid} ({scene.name}) {OLD}",
        "  It's outdated, so the next file that it loads could make it mixed.",
        "1 worker, 0 mixed.",
        "Restart in this order:",
        f"  1. {master.pid} ({scene.name}): outdated, and a mixed worker descends from it",
        f"  2. {a.pid} ({scene.name}): outdated",
    ]))
    expect(scene.ask("--pid", b.pid, "--order").answer(), (1, numbers(master, b)))

    stranger = Worker.start("stranger")
    for worker, expected, tally in (a, 3, "1 worker, 0 mixed."), (b, 1, "1 worker, 1 mixed."):
        ask = scene.ask("--pid", worker.pid, "--pid", stranger.pid)
        code, report = ask.answer()
        expect((code, ask.errors), (expected, f"halfold: process {stranger.pid} isn't a worker\n"))
        assert tally in report, report
    assert "3 workers, 1 mixed." in scene.ask().answer()[1]


def waiting(scene):
    scene.watch_with_state()
    old = scene.start("old").do("read app.py")
    scene.deploy("r2")
    ask = scene.ask("--wait", "2s")
    expect(scene.summary(*ask.answer()), (4, [f"old {OLD}"], ["old: outdated"]))
    assert ask.seconds >= 2, ask.seconds

    ask = scene.ask("--wait", "1m")
    old.do("end")
    expect(select.select([ask.process.stdout], [], [], 3)[0], [])
    scene.start("new").do("read app.py")
    expect(scene.summary(*ask.answer()), (0, ["new fits r2, by 1 file."], []))
    expect(scene.ask("--order").answer(), (0, []))


def ending_just_before(scene):
    scene.watch_with_state("--interval", "1h")
    a = scene.start("A").do("read app.py")
    scene.start("B").do("read app.py")
    scene.deploy("r2")
    a.do("read form.html")
    time.sleep(1)
    a.do("end")
    expect(scene.summary(*scene.ask().answer()), (0, [f"B {OLD}"], ["B: outdated"]))
    scene.running_watch.stop()
    assert f"Worker {a.pid} ({scene.name}) is MIXED" in scene.running_watch.later_news


def holding_a_file_after_a_fork(scene):
    scene.watch_with_state("--interval", "1h")
    master = scene.start("master").do("read app.py")
    scene.fork(master, "child")
    scene.wait()
    scene.deploy("r2")
    master.do("hold form.html")
    expect(scene.summary(*scene.ask().answer())[:2], (1, [f"child {OLD}", f"master {MIXED}"]))


def no_watch(scene):
    Ask("--state", f"{scene.folder}/nowhere").expect_error(f"no watch is using {scene.folder}/nowhere\n")
    assert not os.path.exists(f"{scene.folder}/nowhere")

    scene.watch_with_state()
    mixed_worker(scene)
    waiter = scene.ask("--wait", "1m")
    expect(scene.running_watch.stop(after=1)[0], 1)
    waiter.expect_error("no watch is using", "didn't answer")
    scene.ask().expect_error("no watch is using")
    expect(os.listdir(scene.state), ["evidence"])

    scene.watch_with_state()
    scene.running_watch.process.kill()
    scene.running_watch.process.wait()
    scene.ask().expect_error("no watch is using")
    scene.watch_with_state()
    expect(scene.summary(*scene.ask().answer()), (1, [f"W {MIXED}"], ["W: mixed"]))


def sharing(scene):
    scene.watch_with_state(state="s" * (199 - len(scene.folder)))
    expect(len(scene.state), 200)
    mixed_worker(scene)
    frozen, killed, waiter = (scene.ask("--wait", "1m") for _ in range(3))
    time.sleep(1)
    frozen.process.send_signal(signal.SIGSTOP)
    killed.process.kill()
    answers = [ask.answer() for ask in [scene.ask() for _ in range(20)]]
    expect(answers, [answers[0]] * 20)
    expect(scene.summary(*answers[0]), (1, [f"W {MIXED}"], ["W: mixed"]))

    scene.running_watch.process.send_signal(signal.SIGSTOP)
    ask = scene.ask()
    ask.expect_error("didn't answer")
    assert 10 <= ask.seconds < 15, ask.seconds
    waiter.expect_error("didn't answer")
    scene.running_watch.process.send_signal(signal.SIGCONT)
    expect(scene.ask().answer(), answers[0])


def thawing(scene):
    """The watch wasn't silent, so an asker that was frozen for a while still gets its answer."""
    scene.watch_with_state()
    mixed_worker(scene)
    scene.running_watch.process.send_signal(signal.SIGSTOP)
    ask = scene.ask()
    time.sleep(1)
    ask.process.send_signal(signal.SIGSTOP)
    scene.running_watch.process.send_signal(signal.SIGCONT)
    time.sleep(11)
    ask.process.send_signal(signal.SIGCONT)
    expect(ask.answer()[0], 1)


def wrong_options(scene):
    scene.watch_with_state()
    Ask().expect_error("--state")
    for options in ["--name", "web"], ["--watch"], ["--wait", "1s", "--pid", "1"]:
        scene.ask(*options).expect_error("--help")
    for options, message in (["--pid", "1", "--order"], "needs --ask"), (["--state", scene.state], "another halfold"):
        run = subprocess.run([PROGRAM, *scene.options, *options], capture_output=True, text=True)
        expect((run.returncode, run.stdout, message in run.stderr), (2, "", True))


def any_folder(scene):
    """Each is asked for by three names. A watch that never rests takes questions too."""
    for number, state in enumerate(["a b:1", "@a", "\udcff\n", "/".join(["d" * 200] * 15)]):
        scene.watch_with_state("--interval", "1us", state=state)
        os.symlink(os.path.abspath(scene.state), link := f"{scene.folder}/link{number}")
        for name in os.path.relpath(scene.state), os.path.abspath(scene.state) + "/", link:
            expect(Ask("--state", name).answer()[0], 3)
        expect(scene.running_watch.stop()[0], 3)

    for state in "@a", "./" * 60 + "b":
        scene.watch("--state", state)
        expect(Ask("--state", state).answer()[0], 3)


def who_may_ask(scene):
    for folder_mode, socket_mode in (0o700, 0o666), (0o750, 0o666), (0o711, 0o600):
        os.mkdir(f"{scene.folder}/{folder_mode}")
        os.chmod(f"{scene.folder}/{folder_mode}", folder_mode)
        scene.watch_with_state(state=folder_mode)
        expect(os.stat(f"{scene.state}/halfold.sock").st_mode & 0o777, socket_mode)
        expect(os.stat(scene.state).st_mode & 0o777, folder_mode)


require_fanotify()
play(
    answers_are_fresh, health_checks, waiting, ending_just_before, holding_a_file_after_a_fork, no_watch,
    sharing, thawing, wrong_options, any_folder, who_may_ask,
)
