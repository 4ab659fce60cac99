#!/usr/bin/env python3
"""Has a worker hold oddly named files in every way, which must each be known by its real name."""
import itertools
import os
from rig import Worker, expect, make_release, run

pieces = ["a", " ", "\n", "\\012", " (deleted)", "[", os.fsdecode(b"\xff")]
names = ["".join(parts) + ".so" for parts in itertools.product(pieces, repeat=2)]
only_code = ["--ignore", "*", "--ignore", "!*.so"]

for verb, is_removed in itertools.product(["map", "hold"], [False, True]):
    for release in "r1", "r2":
        make_release(f"releases/{release}", {name: "same" for name in names})

    worker = Worker.start()
    for name in names:
        worker.do(f"{verb} releases/r1/{name}")
        if is_removed:
            os.remove(f"releases/r1/{name}")

    # A wrong name would be one that r2 lacks, and so would leave the worker outdated.
    code, report = run("releases/r1", "--current", "releases/r2", "--pid", worker.pid, *only_code)
    fitting = "r1" if is_removed else "r1, r2"
    line = f"Worker {worker.pid} (web) fits {fitting}, by {len(names)} files."
    expect((verb, code, report[2:4]), (verb, 0, [line, "1 worker, 0 mixed."]))
