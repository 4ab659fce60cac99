"""Helpers for the scripts, which run the built program against real processes."""
import atexit
import ctypes
import fcntl
import os
import re
import socket
import subprocess
import sys
import tempfile
import time

PROGRAM = os.environ["PROGRAM"]
PUPPET = os.path.join(os.path.dirname(os.path.abspath(__file__)), "puppet.py")


def start(command, **options):
    process = subprocess.Popen(command, stdout=subprocess.PIPE, text=True, **options)
    atexit.register(process.kill)
    return process


def new_line():
    return socket.socketpair(type=socket.SOCK_SEQPACKET)


class Worker:
    """A process that obeys the orders in puppet.py, over a line of its own."""

    def __init__(self, line):
        atexit.register(line.close)  # This also keeps it open until then.
        line.settimeout(60)
        self.line, self.pid = line, int(line.recv(99))

    @staticmethod
    def start(name="web", folder="."):
        """The paths in its orders are below this folder."""
        # A process is named after its program, and this way keeps the name through an exec.
        os.symlink(sys.executable, program := f"{tempfile.mkdtemp(dir='.')}/{name}")
        ours, theirs = new_line()
        with theirs:
            start([program, PUPPET, folder, str(theirs.fileno())], pass_fds=[theirs.fileno()])
        return Worker(ours)

    def do(self, *orders):
        for order in orders:
            self.line.send(os.fsencode(order))
            assert self.line.recv(99) or order == "end"
        return self

    def fork(self):
        ours, theirs = new_line()
        with theirs:
            socket.send_fds(self.line, [b"fork"], [theirs.fileno()])
        assert self.line.recv(99)
        return Worker(ours)


def make_release(folder, files):
    for path, text in files.items():
        os.makedirs(os.path.dirname(f"{folder}/{path}"), exist_ok=True)
        with open(f"{folder}/{path}", "w") as file:
            file.write(text)


def point(link, release):
    os.symlink(release, f"{link}.next")
    os.rename(f"{link}.next", link)


def run(*arguments):
    command = [PROGRAM, *map(str, arguments)]
    result = subprocess.run(command, stdout=subprocess.PIPE, text=True, timeout=60)
    return result.returncode, result.stdout.splitlines()


def expect(actual, expected):
    assert actual == expected, f"expected {expected}\nbut got {actual}"


def verdicts_in(report):
    """What's said of each worker, by its number."""
    workers = [line for line in report if line.startswith("Worker ")]
    verdicts = {int(line.split()[1]): line.split(") ")[1] for line in workers}
    expect(len(verdicts), len(workers))
    return verdicts


def own_lines(errors):
    """Leaves out a development build's notes on slow tasks, which any may be on a busy machine."""
    callers = r"((  |in a task whose parent is at).*\n)*"
    return re.sub(rf"(?m)^(A task has held its core.*\n{callers}|It kept that core.*\n)", "", errors).splitlines()


def skip(reason):
    with open(os.environ["SKIP_FILE"], "w") as file:
        file.write(reason)
    sys.exit()


def require_fanotify():
    # FAN_REPORT_PIDFD, with no limit on events or folders
    queue = ctypes.CDLL(None).fanotify_init(0x80 | 0x10 | 0x20, os.O_RDONLY)
    if queue < 0:
        skip("fanotify needs root and Linux 5.15")
    os.close(queue)


class Watch:
    """A running watch. It has taken its first look by the time that it's returned."""

    def __init__(self, *arguments, **options):
        self.process = start([PROGRAM, "--for", "2m", *map(str, arguments)], **options)
        fcntl.fcntl(self.process.stdout, fcntl.F_SETPIPE_SZ, 1 << 20)  # Its news may go unread until it stops.
        self.news = self.next_news()

    def next_news(self):
        assert self.process.stdout.readline().startswith("At ")
        return list(iter(lambda: self.process.stdout.readline().rstrip("\n"), ""))

    def stop(self, after=0):
        """Waits for this many seconds, and returns the exit code and the final report."""
        time.sleep(after)
        self.process.terminate()
        self.later_news, _, report = self.process.stdout.read().rpartition("\n\n")
        return self.process.wait(), report.splitlines()


class Ask:
    """A question that's under way."""

    def __init__(self, *arguments):
        self.began = time.monotonic()
        self.process = start([PROGRAM, "--ask", *map(str, arguments)], stderr=subprocess.PIPE)

    def answer(self):
        """Returns the exit code and the lines that were printed."""
        output, self.errors = self.process.communicate(timeout=60)
        self.seconds = time.monotonic() - self.began
        return self.process.returncode, output.splitlines()

    def expect_error(self, *messages):
        expect(self.answer(), (2, []))
        assert any(message in self.errors for message in messages), self.errors
