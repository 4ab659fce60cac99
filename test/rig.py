"""Helpers for the scripts, which run the built program against real processes."""
import atexit
import ctypes
import fcntl
import os
import subprocess
import sys
import time

PROGRAM = os.environ["PROGRAM"]

# A worker obeys one line at a time, and ends when its input is closed.
WORKER = """
import ctypes, os, sys
libc = ctypes.CDLL(None)
libc.prctl(15, os.fsencode(sys.argv[1]))  # PR_SET_NAME
for line in sys.stdin.buffer:
    verb, path = line.split()
    path = bytes.fromhex(path.decode())
    fd = os.open(path, os.O_RDWR if verb == b"write" else os.O_RDONLY)
    if verb == b"map":
        libc.mmap(None, ctypes.c_size_t(1), 1, 2, fd, ctypes.c_long(0))  # PROT_READ, MAP_PRIVATE
    if verb in (b"map", b"read"):
        os.close(fd)
    print("done", flush=True)
"""


def start(command, **options):
    process = subprocess.Popen(command, stdout=subprocess.PIPE, text=True, **options)
    atexit.register(process.kill)
    return process


class Worker:
    def __init__(self, name="web"):
        self.process = start([sys.executable, "-c", WORKER, name], stdin=subprocess.PIPE)
        self.pid = self.process.pid
        self.do("read", os.devnull)

    def do(self, verb, path):
        """`open` and `write` keep the file open, `map` keeps it mapped, and `read` keeps nothing."""
        print(verb, os.fsencode(path).hex(), file=self.process.stdin, flush=True)
        assert self.process.stdout.readline() == "done\n"


def make_release(folder, files):
    for path, text in files.items():
        os.makedirs(os.path.dirname(f"{folder}/{path}"), exist_ok=True)
        with open(f"{folder}/{path}", "w") as file:
            file.write(text)


def point(link, release):
    os.symlink(release, f"{link}.next")
    os.rename(f"{link}.next", link)


def run(*arguments):
    command = [PROGRAM, *map(str, arguments)]
    result = subprocess.run(command, stdout=subprocess.PIPE, text=True, timeout=60)
    return result.returncode, result.stdout.splitlines()


def expect(actual, expected):
    assert actual == expected, f"expected {expected}\nbut got {actual}"


def own_lines(errors):
    """A development build also notes each task that ran for long, as any may on a busy machine."""
    note = "A task has held its core", "  ", "in a task whose parent is at", "It kept that core"
    return [line for line in errors.splitlines() if not line.startswith(note)]


def skip(reason):
    with open(os.environ["SKIP_FILE"], "w") as file:
        file.write(reason)
    sys.exit()


def require_fanotify():
    # FAN_REPORT_PIDFD, with no limit on events or folders
    queue = ctypes.CDLL(None).fanotify_init(0x80 | 0x10 | 0x20, os.O_RDONLY)
    if queue < 0:
        skip("fanotify needs root and Linux 5.15")
    os.close(queue)


class Watch:
    """A running watch. It has taken its first look by the time that it's returned."""

    def __init__(self, *arguments, **options):
        self.process = start([PROGRAM, "--for", "2m", *map(str, arguments)], **options)
        fcntl.fcntl(self.process.stdout, fcntl.F_SETPIPE_SZ, 1 << 20)  # Its news may go unread until it stops.
        self.news = self.next_news()

    def next_news(self):
        assert self.process.stdout.readline().startswith("At ")
        return list(iter(lambda: self.process.stdout.readline().rstrip("\n"), ""))

    def stop(self, after=0):
        """Waits for this many seconds, and returns the exit code and the final report."""
        time.sleep(after)
        self.process.terminate()
        self.later_news, _, report = self.process.stdout.read().rpartition("\n\n")
        return self.process.wait(), report.splitlines()


class Ask:
    """A question that's under way."""

    def __init__(self, *arguments):
        self.began = time.monotonic()
        self.process = start([PROGRAM, "--ask", *map(str, arguments)], stderr=subprocess.PIPE)

    def answer(self):
        """Returns the exit code and the lines that were printed."""
        output, self.errors = self.process.communicate(timeout=60)
        self.seconds = time.monotonic() - self.began
        return self.process.returncode, output.splitlines()

    def expect_error(self, *messages):
        expect(self.answer(), (2, []))
        assert any(message in self.errors for message in messages), self.errors
