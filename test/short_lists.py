#!/usr/bin/env python3
"""Real workers hold many conflicting files, which are listed in short and in full."""
from rig import Ask, Watch, Worker, expect, make_release, point, run

numbered = [f"t/{number:04}" for number in range(1204)]
for name in "r1", "r2":
    paths = [f"{letter}.py" for letter in "abcdefgh"] + numbered
    make_release(f"releases/{name}", {path: name for path in paths} | {"same.txt": "same"})
point("current", "releases/r2")
RELEASES = ["--releases", "releases", "--current", "current"]


def letters(release, which):
    return [f"{release}/{letter}.py" for letter in which]


def holding(paths, verb="hold"):
    worker = Worker.start()
    for path in paths:
        worker.do(f"{verb} releases/{path}")
    return worker


def described(worker, count, paths, more=None):
    return [
        f"Worker {worker.pid} (web) is MIXED: no single release explains its {count} files.",
        *(f"  {path} fits only {path[:2]}" for path in paths),
        *([f"  and {more} more (see --all-files)"] if more else []),
    ]


def order(worker):
    return ["Restart in this order:", f"  1. {worker.pid} (web): mixed"]


def report(worker, lines):
    return 1, ["Releases: r1, r2", "Current: r2", *lines, "1 worker, 1 mixed.", *order(worker)]


eight = letters("r1", "ab") + letters("r2", "cdefgh")
web = holding(eight[2:] + eight[:2] + ["r1/same.txt"])
lists = {(): described(web, 9, eight[:5], 3), ("--all-files",): described(web, 9, eight)}
for option, lines in lists.items():
    expect(run(*RELEASES, "--pid", web.pid, *option), report(web, lines))

    # An asker's choice doesn't depend on the watch's.
    watch = Watch(*RELEASES, "--pid", web.pid, "--state", "state", *option)
    expect(watch.news, lines + order(web))
    for asked, answer in lists.items():
        for others in [], ["--pid", web.pid], ["--wait", "0s"]:
            expect(Ask("--state", "state", *asked, *others).answer(), report(web, answer))
        expect(Ask("--state", "state", "--order", *asked).answer(), (1, [str(web.pid)]))
    expect(watch.stop(), report(web, lines))

five, six = holding(eight[:5]), holding(eight[:6])
both = sorted([(five.pid, described(five, 5, eight[:5])), (six.pid, described(six, 6, eight[:5], 1))])
expect(run(*RELEASES, "--pid", five.pid, "--pid", six.pid)[1][2:-4], both[0][1] + both[1][1])

# The one file from the other release is shown, whether it comes first or last.
first = ["r1/h.py"] + [f"r2/{path}" for path in numbered]
last = [f"r1/{path}" for path in numbered] + ["r2/h.py"]
for paths, shown in (first, first[:5]), (last, last[:4] + last[-1:]):
    worker = holding(paths, "map")
    look = [*RELEASES, "--pid", worker.pid]
    expect(run(*look), report(worker, described(worker, "1,205", shown, "1,200")))
    expect(run(*look, "--all-files"), report(worker, described(worker, "1,205", paths)))

assert any(line.startswith("  --all-files ") for line in run("--help")[1])
