#!/usr/bin/env python3
"""Pastes a long history into the built program, then changes its first operation."""
import sys
import time

sys.dont_write_bytecode = True
from running import DOWN, END, HOME, REDRAW, UP, Running, marked

COUNT = int(sys.argv[1]) if len(sys.argv) > 1 else 50_000


def expect(keys, text, times=1):
    start = time.monotonic()
    program.expect(keys, text, times)
    print(f"{time.monotonic() - start:5.2f} s  {text}")


def paste(keys):
    return marked(" ".join(map(str, keys))) + "\r"


with Running(200, 60) as program:
    expect("", "take the tour")
    # Each tree counts its own keys, so a count should be drawn twice.
    expect("a" + paste(range(1, COUNT + 1)) + END + REDRAW, f"{COUNT:,} keys", times=2)
    # With rising keys, the AVL tree rotates left for each one that's not a power of two.
    expect(REDRAW, f" {COUNT - COUNT.bit_length():,} rotations ")
    expect(UP + REDRAW, f" {COUNT - 1 - (COUNT - 1).bit_length():,} rotations ")
    expect("r" + paste(range(2, COUNT + 1, 2)) + END + REDRAW, f"{COUNT // 2:,} keys", times=2)
    expect(HOME + "ef\r" + END + REDRAW, f"{COUNT // 2 - 1:,} keys", times=2)
    expect("o" + REDRAW, "order 4")
    expect("u" + END + REDRAW, f"{COUNT // 2:,} keys", times=2)
    expect("f3\r" + REDRAW, "Found 3", times=2)
    # One line with a verb for each key takes out the odd keys, and puts back the even ones.
    mixed = [f"{'ar'[key % 2]}{key}" for key in range(1, COUNT + 1)] + ["r2"]
    expect(paste(mixed) + END + REDRAW, f"{COUNT // 2 - 1:,} keys", times=2)
    expect("t" + REDRAW, "order 3")
    expect("u" + REDRAW, "order 4")
    expect("u" + END + REDRAW, f"{COUNT // 2:,} keys", times=2)
    # The quiz finds a mistake from the far end of the history, and keeps it through a new order.
    expect("z" + HOME + "n4" + END + "m" + REDRAW, "Incorrect")
    expect(END + "om" + REDRAW, "Incorrect")
    # Those rotations of the rising keys are the questions.
    answers = "".join(DOWN + "\r" + "1" * (key.bit_count() > 1) for key in range(4, 100))
    correct = answers.count("1")
    expect("\t" + answers + REDRAW, f"score {correct}/{correct + 1}")
    expect(HOME + "x" + REDRAW, "score 0/0")
    program.quit()
