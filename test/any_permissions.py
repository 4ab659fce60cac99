#!/usr/bin/env python3
"""Runs a watch in folders with all sorts of permissions, and checks who could ask and what it says."""
import concurrent.futures
import itertools
import os
import random
import subprocess
from access import ACCESS, DEFAULT, DEPLOY, ENTER, GROUP_OF, READ, ROOT, WRITE
from access import make_folder, may, owner_and_mode, set_list
from rig import Ask, Watch, Worker, expect, make_release, own_lines, require_fanotify


def permissions(path):
    return owner_and_mode(path), {name: os.getxattr(path, name) for name in os.listxattr(path)}


def check(state, umask):
    before = permissions(state)
    open(plain := f"{state}/plain", "w").close()
    usual_mode = owner_and_mode(plain)[1] & ~(0 if DEFAULT in os.listxattr(state) else umask)
    os.remove(plain)

    watch = Watch("r1", "--pid", worker.pid, "--state", state, umask=umask, stderr=subprocess.PIPE)
    expect(Ask("--state", state).answer()[0], 0)

    can_enter = {user for user in GROUP_OF if may(user, ENTER, state)}
    can_open = {user for user in can_enter if may(user, READ, state)}
    can_ask = {user for user in can_enter if may(user, WRITE, f"{state}/halfold.sock")}
    assert can_ask <= can_open, f"{can_ask - can_open} can ask without opening the folder"
    assert can_ask == can_open or can_enter != can_open, f"{can_open - can_ask} can't ask"

    expect(watch.stop()[0], 0)
    is_exposed = owner_and_mode(state)[0] != ROOT or any(may(user, WRITE, state) for user in GROUP_OF)
    expect(["should be private" in line for line in own_lines(watch.process.stderr.read())], [True] * is_exposed)
    expect((os.listdir(state), permissions(state)), (["evidence"], before))
    expect(owner_and_mode(f"{state}/evidence"), (ROOT, usual_mode))


def folders_by_mode():
    """Each owner gets every mode for the group and the others. The rest is drawn."""
    for owner, shared in itertools.product([ROOT, DEPLOY], range(0o100)):
        own = 7 if owner == ROOT else rng.choice([7, 7, 7, 5, 3, 1, 0])
        mode = rng.choice([0, 0o1000, 0o2000]) | own << 6 | shared
        yield make_folder(f"{owner}-{mode:o}", owner, mode)


def folders_by_list():
    for number in range(200):
        state = make_folder(f"list-{number}", rng.choice([ROOT, DEPLOY]), rng.choice([0o750, 0o2775]))
        for kind in rng.choice([[ACCESS], [DEFAULT], [ACCESS, DEFAULT]]):
            set_list(state, kind, 7, *rng.choices([0, 0, 5, 5, 7, 7, *range(8)], k=5))
        yield state


def check_all(folders):
    with concurrent.futures.ThreadPoolExecutor(4) as pool:
        runs = {state: pool.submit(check, state, rng.choice([0, 0o022, 0o077])) for state in folders}
    failures = [f"{state}: {run.exception()!r}" for state, run in runs.items() if run.exception()]
    assert not failures, "\n".join([*failures, f"{len(failures)} of {len(runs)} folders failed"])


require_fanotify()
os.umask(0)
make_release("r1", {"app.py": "app"})
worker = Worker.start()
worker.do("hold r1/app.py")
rng = random.Random(1)
check_all(folders_by_mode())
check_all(folders_by_list())
