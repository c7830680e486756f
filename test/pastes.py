#!/usr/bin/env python3
"""Times pastes that arrive as single keys, against the same ones with paste marks."""
import random
import resource
import sys

sys.dont_write_bytecode = True
from running import END, REDRAW, Running, marked

CLEAR, FRAME_END = "\x1b[2J", "\x1b[?2026l"


def cpu_time():
    usage = resource.getrusage(resource.RUSAGE_CHILDREN)
    return usage.ru_utime + usage.ru_stime


def run(size, keys, count):
    """Returns the time that the program takes to reach operation `count`, and its screen there.

    It's the processor's time, so that whatever else the machine is doing doesn't count.
    """
    start = cpu_time()
    with Running(*size) as program:
        program.expect("", "take the tour")
        program.expect(f"{keys}\r{END}?", "a search or a removal")
        drawn = program.expect("?" + REDRAW, CLEAR) + program.quit()
    screen = drawn.split(CLEAR.encode())[-1].split(FRAME_END.encode())[0]
    assert f"operation {count} of {count}".encode() in screen, screen[:300]
    return cpu_time() - start, screen


def numbers(first, last, separator):
    return separator.join(map(str, range(first, last + 1)))


def check_paste(name, size, before, text, count, times=3):
    quick, expected = run(size, before + marked(text), count)
    slow, screen = run(size, before + text, count)
    print(f"{slow:5.2f} s, or {quick:5.2f} s with marks  {name}")
    assert screen == expected, f"{name}: the screens differ"
    assert slow < times * quick + 1, f"{name}: it's too slow"


def check_verbs(count):
    one, each = (
        min(run((80, 24), "a" + numbers(1, count, separator), count) for _ in range(3))
        for separator in (" ", " a")
    )
    print(f"{each[0]:5.2f} s, or {one[0]:5.2f} s with one verb  {count:,} verbs")
    assert each[1] == one[1], "the screens differ"
    assert each[0] <= 2 * one[0], "a verb for each key is too slow"


check_paste("a column of 2,500", (80, 24), "", numbers(1, 2500, "\r"), 2500)
check_paste("a column of 10,000", (80, 24), "", numbers(1, 10_000, "\r"), 10_000)
for size in (80, 24), (200, 60):
    grown = f"{marked(numbers(1, 300, ' '))}\r{END}"
    check_paste(f"a line of 1,000 at {size}", size, grown, "a" + numbers(301, 1300, " "), 1300)
check_verbs(10_000)

# However keys are written, and whatever is on show, going without marks mustn't cost much more.
SEPARATORS = [" ", ",", "\t", ", ", "\r", "\n", "\r\n"]
for seed, separator in enumerate(SEPARATORS):
    rng = random.Random(seed)
    size = rng.randint(80, 250), rng.randint(24, 70)
    setup = "o" * rng.randrange(4) + "\t" * rng.randrange(3)
    # A line break ends the line, so there each key needs its own verb.
    verbs = "aaafrAAAFR" if separator[0] in "\r\n" else ["", "", *"aaafrAAAFR"]
    keys = [f"{rng.choice(verbs)}{rng.randint(-999, 9999)}" for _ in range(2000)]
    check_paste(f"mixed keys between {separator!r} at {size}", size, setup, separator.join(keys), 2000)

# And at the size that the program is meant for. Each Enter still copies the list of operations.
check_paste("a column of 50,000", (200, 60), "", numbers(1, 50_000, "\r"), 50_000, times=10)
check_verbs(50_000)

# Each Enter is still its own change.
with Running(80, 24) as program:
    program.expect("", "take the tour")
    program.expect(numbers(1, 2500, "\r") + f"\r{END}u{REDRAW}", "operation 2499 of 2499")
    program.quit()
