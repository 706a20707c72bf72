#!/usr/bin/env python3
"""Plays a whole evening of the built program in real time, which takes about eleven minutes.

    slow/evening.py tmp/main
"""
import contextlib
import fcntl
import os
import pty
import random
import select
import struct
import sys
import termios
import time

pid, terminal = pty.fork()
if pid == 0:
    os.execve(sys.argv[1], sys.argv[1:], {"TERM": "xterm-256color", "COLORTERM": "truecolor"})
fcntl.ioctl(terminal, termios.TIOCSWINSZ, struct.pack("HHHH", 24, 80, 0, 0))
bytes_drawn = 0


def wait_for(text, seconds, keys=b""):
    """Presses one of the keys five times a second, until the text is drawn."""
    global bytes_drawn
    deadline, next_key, recent = time.monotonic() + seconds, 0, b""
    while text not in recent:
        assert time.monotonic() < deadline, f"it didn't show {text}"
        if keys and time.monotonic() > next_key:
            os.write(terminal, bytes([random.choice(keys)]))
            next_key = time.monotonic() + 0.2
        if select.select([terminal], [], [], 0.05)[0]:
            output = os.read(terminal, 1 << 16)
            bytes_drawn += len(output)
            recent = recent[-100:] + output


wait_for(b"Press Enter", 5)
for number, card in enumerate([b"Total", b"Total", b"the evening!"], 1):
    os.write(terminal, b"\r")
    start = time.monotonic() + 3  # The countdown comes first.
    wait_for(card, 200, keys=b"wasdwasdx ")
    length = time.monotonic() - start
    print(f"round {number} took {length:.1f} s")
    assert 179.5 < length < 182
    wait_for(b"REPLAY", 10)
    wait_for(card, 30)
os.write(terminal, b"q")

# Read to the end, since it can't exit while the terminal's buffer is full.
with contextlib.suppress(OSError):
    while os.read(terminal, 1 << 16):
        pass
_, status, usage = os.wait4(pid, 0)
assert status == 0
print(f"{usage.ru_utime:.1f} s of CPU, {usage.ru_maxrss // 1024} MB, {bytes_drawn >> 20} MB drawn")
