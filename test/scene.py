"""Plays a deploy with real workers that fork and run exec. Each scene has a folder of its own."""
import concurrent.futures
import os
import re
import subprocess
import tempfile
import time
import rig

# How a summary words old code with a new form.
MIXED = "is MIXED 2 files. r1/app.py fits only r1 r2/form.html fits only r2"

# slow/full_size.sh sets this. Otherwise the large scenes have a tenth of the files and bytes.
FULL_SIZE = "FULL_SIZE" in os.environ
LIBRARY = [f"lib/f{number}.py" for number in range(5000 if FULL_SIZE else 500)]


class Scene:
    """r1 and r2 differ in app.py and form.html, and the link starts at r1."""

    def __init__(self, name):
        self.name, self.folder = name, tempfile.mkdtemp(dir=".")
        self.roles = {}
        for release in "r1", "r2":
            files = {path: f"{path} of {release}" for path in ("app.py", "form.html")}
            rig.make_release(f"{self.folder}/releases/{release}", files)
        self.deploy("r1")
        self.options = ["-r", f"{self.folder}/releases", "-c", f"{self.folder}/current", "--name", name]

    def deploy(self, release):
        rig.point(f"{self.folder}/current", f"releases/{release}")

    def make(self, folder, *paths):
        """Each file is unlike any other."""
        rig.make_release(f"{self.folder}/{folder}", {path: f"{path} of {folder}" for path in paths})

    def shell(self, command):
        subprocess.run(command, shell=True, cwd=self.folder, check=True)

    def share_library(self, count):
        """Gives r1 and the rest of this many releases the same library, as hard links."""
        self.make("releases/r1", *LIBRARY)
        for number in range(2, count + 1):
            self.make(f"releases/r{number}", "app.py", "form.html")
            self.shell(f"cp -al releases/r1/lib releases/r{number}/")

    def cast(self, worker, role):
        """A summary calls each worker by its role."""
        self.roles[worker.pid] = role
        return worker

    def start(self, role):
        """The worker opens its files through the link."""
        return self.cast(rig.Worker.start(self.name, f"{self.folder}/current"), role)

    def fork(self, parent, role):
        return self.cast(parent.fork(), role)

    def wait(self):
        time.sleep(3)

    def settle(self):
        time.sleep(15 if FULL_SIZE else 5)

    def watch(self, *options, **how):
        self.running_watch = rig.Watch(*self.options, *options, **how)

    def watch_with_state(self, *options, state="state", **how):
        self.state = f"{self.folder}/{state}"
        self.watch("--state", self.state, *options, **how)

    def ask(self, *options):
        return rig.Ask("--state", self.state, *options)

    def stop(self):
        return self.summary(*self.running_watch.stop(after=3))

    def roles_in(self, code, report, health):
        """The exit code, and the sorted roles of those that are `mixed`, or only `outdated`."""
        order = self.summary(code, report)[2]
        return code, sorted(line.split(":")[0] for line in order if line.endswith(health))

    def look(self, has_state=True):
        return self.summary(*rig.run(*self.options, *["--state", f"{self.folder}/state"] * has_state))

    def summary(self, code, report):
        """The exit code, the sorted verdicts with their conflicts, and the restart order."""
        text = re.sub(rf"(Worker )?(\d+) \({self.name}\)", lambda match: self.roles[int(match[2])], "\n".join(report[2:]))
        text = re.sub(r"\n  It's outdated.*|: no single release explains its|, and a mixed .*", "", text)
        verdicts, order = re.split(r"\n\d+ workers?, \d+ mixed.\n", text)
        return code, sorted(verdicts.replace("\n  ", " ").splitlines()), re.findall(r"\d+\. (.*)", order)


def play(*cases):
    """Plays the cases side by side, as they spend their time waiting."""
    with concurrent.futures.ThreadPoolExecutor(len(cases)) as pool:
        runs = [pool.submit(case, Scene(f"w{os.getpid()}-{at}")) for at, case in enumerate(cases)]
    failures = [f"{case.__name__}: {run.exception()!r}" for case, run in zip(cases, runs) if run.exception()]
    assert not failures, "\n".join(failures)
