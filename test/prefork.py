#!/usr/bin/env python3
"""A master preloads 5,000 files and at once forks 64 children, which must each inherit them all."""
import subprocess
import sys
from large_app import FORMS, LOADING, VERDICT_BY_FORM, make_releases
from rig import Watch, expect, require_fanotify, run, start, verdicts_in

require_fanotify()
make_releases("r1", "r2")

MASTER = LOADING + """
sys.stdin.readline()
load_old_code()
for form in sys.argv[1:]:
    if os.fork() == 0:
        open(f"releases/{form}/form.html").close()
        os.write(1, f"{os.getpid()} {form}\\n".encode())
        break
sys.stdin.read()
"""
master = start([sys.executable, "-c", MASTER, *FORMS], stdin=subprocess.PIPE)
options = ["--releases", "releases", "--tree", master.pid, "--state", "state"]
watch = Watch(*options)
print(file=master.stdin, flush=True)
children = [master.stdout.readline().split() for _ in FORMS]

code, report = watch.stop()
expected = {int(pid): VERDICT_BY_FORM[form] for pid, form in children} | {master.pid: "fits r1, by 5,001 files."}
expect((code, verdicts_in(report)), (1, expected))
expect(run(*options), (code, report))
