"""The built program on a terminal of its own, for the scripts beside this file."""
import fcntl
import os
import pty
import select
import struct
import subprocess
import termios
import time

TIME_LIMIT = 50
HOME, END, UP, DOWN, REDRAW = "\x1b[H", "\x1b[F", "\x1b[A", "\x1b[B", "\x0c"


def marked(text):
    return f"\x1b[200~{text}\x1b[201~"


class Running:
    def __init__(self, columns, rows):
        self.ours, self.theirs = pty.openpty()
        fcntl.ioctl(self.theirs, termios.TIOCSWINSZ, struct.pack("HHHH", rows, columns, 0, 0))
        self.program = subprocess.Popen(
            [os.environ["PROGRAM"]], stdin=self.theirs, stdout=self.theirs, stderr=self.theirs,
            start_new_session=True, preexec_fn=lambda: fcntl.ioctl(0, termios.TIOCSCTTY, 0),
        )
        os.set_blocking(self.ours, False)

    def __enter__(self):
        return self

    def __exit__(self, *_):
        self.program.kill()
        os.close(self.ours)
        os.close(self.theirs)

    def expect(self, keys, text, times=1):
        """Types the keys, reads until the text has been drawn that many times, and returns it all."""
        unsent, seen, start = keys.encode(), b"", time.monotonic()
        while unsent or seen.count(text.encode()) < times:
            assert time.monotonic() - start < TIME_LIMIT, f"it didn't show {text!r}: {seen[-500:]!r}"
            readable, writable, _ = select.select([self.ours], [self.ours] if unsent else [], [], 1)
            if readable:
                seen += os.read(self.ours, 1 << 16)
            if writable:
                unsent = unsent[os.write(self.ours, unsent[:1024]):]
        return seen

    def quit(self):
        """Presses q, and returns the rest of what's drawn."""
        os.write(self.ours, b"q")
        seen, deadline = b"", time.monotonic() + TIME_LIMIT
        while time.monotonic() < deadline:
            has_ended = self.program.poll() is not None
            if select.select([self.ours], [], [], 0.02)[0]:
                seen += os.read(self.ours, 1 << 16)
            elif has_ended:
                break
        assert self.program.poll() == 0, "it didn't end cleanly"
        return seen
