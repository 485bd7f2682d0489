"""Runs the built program, $PROGRAM, on a terminal of its own. The scripts beside this import it."""
import errno
import fcntl
import os
import pty
import re
import select
import struct
import subprocess
import termios
import time

# No wait lasts longer than this many seconds, so a program that hangs fails its script.
PATIENCE = 60


class Window:
    """Use it in a `with`, which kills the program if it's still running at the end."""

    def __init__(self, *arguments, rows=24, columns=100, pass_fds=()):
        self.rows, self.columns = rows, columns
        self.keyboard, terminal = pty.openpty()
        fcntl.ioctl(terminal, termios.TIOCSWINSZ, struct.pack("4H", rows, columns, 0, 0))
        self.program = subprocess.Popen(
            [os.environ["PROGRAM"], *arguments],
            stdin=terminal,
            stdout=terminal,
            pass_fds=pass_fds,
            start_new_session=True,
            preexec_fn=lambda: fcntl.ioctl(0, termios.TIOCSCTTY, 0),
        )
        os.close(terminal)
        self.output = b""

    def __enter__(self):
        return self

    def __exit__(self, *_):
        self.program.kill()
        self.program.wait()

    def press(self, keys):
        os.write(self.keyboard, keys.encode())

    def screen(self):
        """Plays the output so far, with just the escape sequences that place or erase text."""
        rows, row, column = {}, 0, 0
        output = self.output.decode(errors="ignore")
        for numbers, command, char in re.findall(r"\x1b\[([?\d;]*)([A-Za-z])|(.)", output):
            if char:
                rows.setdefault(row, {})[column] = char
                column += 1
            elif command == "H":
                row, column = (int(number) - 1 for number in numbers.split(";"))
            elif command == "K":
                rows[row] = {at: kept for at, kept in rows.get(row, {}).items() if numbers != "2" and at < column}
            elif command == "J":
                rows = {}
        return "\n".join(
            "".join(rows.get(row, {}).get(at, " ") for at in range(self.columns)) for row in range(self.rows)
        )

    def wait_for(self, text, seconds=PATIENCE):
        deadline = time.monotonic() + seconds
        while text not in self.screen():
            assert self._read(deadline, f"show {text!r} within {seconds} s"), f"it ended before it showed {text!r}"

    def wait_for_exit(self):
        """Returns the exit code. It reads to the end, since a full terminal would hold the program up."""
        deadline = time.monotonic() + PATIENCE
        while self._read(deadline, f"end within {PATIENCE} s"):
            pass
        return self.program.wait(max(deadline - time.monotonic(), 0))

    def close(self):
        """Closes the terminal, as closing a real window does."""
        os.close(self.keyboard)
        self.keyboard = None

    def _read(self, deadline, awaited):
        """Takes in more of the output. Returns False once either side has closed the terminal."""
        if self.keyboard is None:
            return False
        is_ready, _, _ = select.select([self.keyboard], [], [], max(deadline - time.monotonic(), 0))
        assert is_ready, f"it didn't {awaited}, but showed\n{self.screen()}"
        try:
            more = os.read(self.keyboard, 65536)
        except OSError as error:
            if error.errno != errno.EIO:  # This is how Linux reports the end.
                raise
            return False
        self.output += more
        return bool(more)


def run_with_keys(keys, *arguments, **options):
    """Opens a window, types the keys once the bracket shows, quits, and expects success."""
    with Window(*arguments, **options) as window:
        window.wait_for("Space pick up")
        window.press(keys + "q")
        assert window.wait_for_exit() == 0
