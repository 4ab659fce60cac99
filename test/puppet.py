"""The program that a rig.Worker runs. It obeys one order at a time, and ends when the script does.

`hold` and `write` keep a file open, `map` keeps it mapped, and `read` keeps nothing.
"""
import ctypes
import os
import socket
import sys
import threading

folder, line = sys.argv[1], socket.socket(fileno=int(sys.argv[2]))
libc = ctypes.CDLL(None)
held = []


def run_exec():
    line.set_inheritable(True)
    os.execv(sys.executable, [sys.executable, sys.argv[0], folder, str(line.fileno())])


while True:
    line.send(b"%d" % os.getpid())
    order, sent_lines, _, _ = socket.recv_fds(line, 4096, 1)
    verb, _, path = os.fsdecode(order or b"end").partition(" ")
    path = f"{folder}/{path}"
    if verb in ("read", "hold", "map", "write"):
        held.append(os.open(path, os.O_RDWR if verb == "write" else os.O_RDONLY))
    if verb == "map":
        libc.mmap(None, ctypes.c_size_t(1), 1, 2, held[-1], ctypes.c_long(0))  # PROT_READ, MAP_PRIVATE
    if verb in ("read", "map", "close"):
        os.close(held.pop())
    if verb == "read_all":
        for name in os.listdir(path):
            os.close(os.open(f"{path}/{name}", os.O_RDONLY))
    if verb == "keep_across_exec":
        os.set_inheritable(held[-1], True)
    if verb == "adopt_orphans":
        libc.prctl(36, 1)  # PR_SET_CHILD_SUBREAPER
    if verb == "fork":
        if os.fork() == 0:
            os.dup2(sent_lines[0], line.fileno())
        os.close(sent_lines[0])
    if verb == "exec":
        run_exec()
    if verb == "exec_in_a_thread":
        threading.Thread(target=run_exec).start()
        threading.Event().wait()
    if verb == "end":
        os._exit(0)
