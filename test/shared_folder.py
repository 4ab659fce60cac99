#!/usr/bin/env python3
"""Runs a watch as root, in a state folder that was made beforehand to share with a deploy user."""
import itertools
import os
import subprocess
import tempfile
from access import ACCESS, DEFAULT, DEPLOY, GUEST, ROOT, STRANGER, WRITE
from access import make_folder, may, owner_and_mode, set_list
from rig import PROGRAM, Ask, Watch, Worker, expect, make_release, own_lines, require_fanotify


def new_folder(owner, mode):
    return make_folder(f"{tempfile.mkdtemp(dir='.')}/state", owner, mode)


def watch_in(state):
    return Watch(*options, "--state", state, stderr=subprocess.PIPE)


def stop(watch):
    """Returns the lines that the watch has printed on standard error."""
    code, report = watch.stop()
    expect((code, report[1]), (1, mixed))
    return own_lines(watch.process.stderr.read())


def look_in(state):
    """Returns the exit code of a single look, and the lines that it printed on standard error."""
    run = subprocess.run([PROGRAM, *options, "--state", state], capture_output=True, text=True, timeout=60)
    return run.returncode, own_lines(run.stderr)


def expect_answer(state):
    code, report = Ask("--state", state).answer()
    expect((code, report[1:2]), (1, [mixed]))


def expect_one_warning(lines):
    assert len(lines) == 1 and "should be private" in lines[0], lines


def the_deploy_users_own():
    watch = watch_in(state := new_folder(DEPLOY, 0o700))
    expect_answer(state)
    assert may(DEPLOY, WRITE, f"{state}/halfold.sock")
    expect_one_warning(stop(watch))
    expect((os.listdir(state), owner_and_mode(state)), (["evidence"], (DEPLOY, 0o700)))
    Ask("--state", state).expect_error("no watch is using")


def others_can_write():
    for owner, mode in (ROOT, 0o770), (ROOT, 0o2775), (ROOT, 0o1777), (DEPLOY, 0o755), (DEPLOY, 0o775):
        watch = watch_in(state := new_folder(owner, mode))
        expect(Ask("--state", state, "--order").answer(), (1, [str(worker.pid)]))
        assert may(DEPLOY, WRITE, f"{state}/halfold.sock")
        expect_one_warning(stop(watch))


def after_a_kill():
    watch = watch_in(state := new_folder(ROOT, 0o770))
    watch.process.kill()
    watch.process.wait()
    Ask("--state", state).expect_error("no watch is using")
    watch = watch_in(state)
    expect_answer(state)
    stop(watch)


def stopped_by_an_error():
    make_release(state := new_folder(ROOT, 0o750), {"evidence": "nonsense"})
    run = subprocess.run([PROGRAM, *options, "--state", state, "--watch"], capture_output=True, timeout=60)
    expect((run.returncode, os.listdir(state)), (2, ["evidence"]))

    state = new_folder(ROOT, 0o750)
    with open("/dev/full", "w") as full:
        run = subprocess.run([PROGRAM, *options, "--state", state, "--watch"], stdout=full, timeout=60)
    expect((run.returncode, os.listdir(state)), (2, ["evidence"]))


def others_can_only_read():
    for mode in 0o750, 0o755:
        expect(look_in(state := new_folder(ROOT, mode)), (1, []))
        watch = watch_in(state)
        expect_answer(state)
        expect((stop(watch), owner_and_mode(state)), ([], (ROOT, mode)))


def reached_by_a_link():
    """A link is refused if another user could have planted it, however safe the folder is."""
    for link_owner, parent_mode, ending in itertools.product([ROOT, DEPLOY], [0o755, 0o775, 0o1777], ["", "/", "/./"]):
        state, parent = new_folder(ROOT, 0o750), new_folder(ROOT, parent_mode)
        os.symlink(os.path.abspath(state), link := f"{parent}/link")
        os.lchown(link, link_owner, -1)
        code, errors = look_in(link + ending)
        if link_owner == DEPLOY and parent_mode != 0o755:
            expect((code, os.listdir(state)), (2, []))
        else:
            expect((code, errors), (1, []))


def others_can_only_enter():
    watch = watch_in(state := new_folder(ROOT, 0o711))
    expect_answer(state)
    assert not any(may(user, WRITE, f"{state}/halfold.sock") for user in (DEPLOY, STRANGER))
    stop(watch)


def made_by_the_watch():
    watch = watch_in(state := "made")
    expect_answer(state)
    expect(stop(watch), [])
    expect((owner_and_mode(state), owner_and_mode(f"{state}/evidence")), ((ROOT, 0o700), (ROOT, 0o644)))


def a_link_has_the_sockets_name():
    make_release("outside", {"secret": "secret"})
    os.chmod("outside/secret", 0o600)
    state = new_folder(ROOT, 0o770)
    os.symlink(os.path.abspath("outside/secret"), f"{state}/halfold.sock")
    assert "this watch can't be asked" in stop(watch_in(state))[-1]
    expect((open("outside/secret").read(), owner_and_mode("outside/secret")), ("secret", (ROOT, 0o600)))


def a_file_has_the_sockets_name():
    make_release(state := new_folder(ROOT, 0o750), {"halfold.sock": "mine"})
    watch = watch_in(state)
    Ask("--state", state).expect_error("no watch is using")
    expect(["this watch can't be asked" in line for line in stop(watch)], [True])
    expect(open(f"{state}/halfold.sock").read(), "mine")


def the_evidence_is_a_link_to_a_pipe():
    os.mkfifo("pipe")
    reader = os.open("pipe", os.O_RDONLY | os.O_NONBLOCK)
    with open("pipe", "w") as pipe:
        pipe.write("for another program")
    state = new_folder(ROOT, 0o770)
    os.symlink(os.path.abspath("pipe"), f"{state}/evidence")
    expect((look_in(state)[0], os.read(reader, 99)), (2, b"for another program"))


def shared_by_an_access_list():
    for name in "listed", "\udcff\n", "d" * 200:
        state = make_folder(name, ROOT, 0o700)
        for kind in ACCESS, DEFAULT:
            set_list(state, kind, guest=5, mask=5)
        watch = watch_in(state)
        expect_answer(state)
        assert may(GUEST, WRITE, f"{state}/halfold.sock")
        expect(stop(watch), [])


def an_access_list_lets_a_user_only_enter():
    set_list(state := new_folder(ROOT, 0o700), ACCESS, guest=1, group=5, mask=5)
    watch = watch_in(state)
    expect_answer(state)
    assert not may(GUEST, WRITE, f"{state}/halfold.sock")
    stop(watch)


require_fanotify()
os.umask(0o022)
for release in "r1", "r2":
    make_release(release, {path: f"{path} of {release}" for path in ("app.py", "form.html")})
worker = Worker.start()
worker.do("hold r1/app.py")
worker.do("hold r2/form.html")
options = ["r1", "r2", "--pid", str(worker.pid)]
mixed = f"Worker {worker.pid} (web) is MIXED: no single release explains its 2 files."

the_deploy_users_own()
others_can_write()
after_a_kill()
stopped_by_an_error()
others_can_only_read()
reached_by_a_link()
others_can_only_enter()
made_by_the_watch()
a_link_has_the_sockets_name()
a_file_has_the_sockets_name()
the_evidence_is_a_link_to_a_pipe()
shared_by_an_access_list()
an_access_list_lets_a_user_only_enter()
