#!/usr/bin/env python3
"""Pastes a long history into the built program, then changes its first operation."""
import fcntl
import os
import pty
import select
import struct
import subprocess
import sys
import termios
import time

COUNT = int(sys.argv[1]) if len(sys.argv) > 1 else 50_000
TIME_LIMIT = 50
HOME, END, UP, DOWN, REDRAW = "\x1b[H", "\x1b[F", "\x1b[A", "\x1b[B", "\x0c"

ours, theirs = pty.openpty()
fcntl.ioctl(theirs, termios.TIOCSWINSZ, struct.pack("HHHH", 60, 200, 0, 0))
program = subprocess.Popen(
    [os.environ["PROGRAM"]], stdin=theirs, stdout=theirs, stderr=theirs, start_new_session=True,
    preexec_fn=lambda: fcntl.ioctl(0, termios.TIOCSCTTY, 0),
)
os.set_blocking(ours, False)


def expect(keys, text, times=1):
    """Types the keys, and reads until the program has drawn the text that many times."""
    unsent, seen, start = keys.encode(), b"", time.monotonic()
    while unsent or seen.count(text.encode()) < times:
        assert time.monotonic() - start < TIME_LIMIT, f"it didn't show {text!r}: {seen[-500:]!r}"
        readable, writable, _ = select.select([ours], [ours] if unsent else [], [], 1)
        if readable:
            seen += os.read(ours, 1 << 16)
        if writable:
            unsent = unsent[os.write(ours, unsent[:1024]):]
    print(f"{time.monotonic() - start:5.2f} s  {text}")


def paste(keys):
    return "\x1b[200~" + " ".join(map(str, keys)) + "\x1b[201~\r"


try:
    expect("", "take the tour")
    # Each tree counts its own keys, so a count should be drawn twice.
    expect("a" + paste(range(1, COUNT + 1)) + END + REDRAW, f"{COUNT:,} keys", times=2)
    # With rising keys, the AVL tree rotates left for each one that's not a power of two.
    expect(REDRAW, f" {COUNT - COUNT.bit_length():,} rotations ")
    expect(UP + REDRAW, f" {COUNT - 1 - (COUNT - 1).bit_length():,} rotations ")
    expect("r" + paste(range(2, COUNT + 1, 2)) + END + REDRAW, f"{COUNT // 2:,} keys", times=2)
    expect(HOME + "ef\r" + END + REDRAW, f"{COUNT // 2 - 1:,} keys", times=2)
    expect("o" + REDRAW, "order 4")
    expect("u" + END + REDRAW, f"{COUNT // 2:,} keys", times=2)
    expect("f3\r" + REDRAW, "Found 3", times=2)
    # One line with a verb for each key takes out the odd keys, and puts back the even ones.
    mixed = [f"{'ar'[key % 2]}{key}" for key in range(1, COUNT + 1)] + ["r2"]
    expect(paste(mixed) + END + REDRAW, f"{COUNT // 2 - 1:,} keys", times=2)
    expect("t" + REDRAW, "order 3")
    expect("u" + REDRAW, "order 4")
    expect("u" + END + REDRAW, f"{COUNT // 2:,} keys", times=2)
    # The quiz finds a mistake from the far end of the history, and keeps it through a new order.
    expect("z" + HOME + "n4" + END + "m" + REDRAW, "Incorrect")
    expect(END + "om" + REDRAW, "Incorrect")
    # Those rotations of the rising keys are the questions.
    answers = "".join(DOWN + "\r" + "1" * (key.bit_count() > 1) for key in range(4, 100))
    correct = answers.count("1")
    expect("\t" + answers + REDRAW, f"score {correct}/{correct + 1}")
    expect(HOME + "x" + REDRAW, "score 0/0")
    os.write(ours, b"q")
    deadline = time.monotonic() + TIME_LIMIT
    while program.poll() is None and time.monotonic() < deadline:
        if select.select([ours], [], [], 0.1)[0]:
            os.read(ours, 1 << 16)
    assert program.poll() == 0, "it didn't end cleanly"
finally:
    program.kill()
