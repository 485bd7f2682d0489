"""Runs the built program, $PROGRAM, on a terminal of its own. The scripts beside this import it."""
import fcntl
import os
import pty
import re
import select
import struct
import subprocess
import termios
import time

ROWS, COLUMNS = 24, 100


def write_open_tournament(name, team_count):
    """Writes standings with no groups, in which every team is in place 1."""
    with open(f"{name}.csv", "w") as file:
        file.write("team,group,place,rating\n")
        for number in range(1, team_count + 1):
            file.write(f"Team{number},,1,{2500 - number // 2}\n")


class Window:
    def __init__(self, name):
        self.keyboard, terminal = pty.openpty()
        fcntl.ioctl(terminal, termios.TIOCSWINSZ, struct.pack("4H", ROWS, COLUMNS, 0, 0))
        self.program = subprocess.Popen(
            [os.environ["PROGRAM"], f"{name}.csv"],
            stdin=terminal,
            stdout=terminal,
            start_new_session=True,
            preexec_fn=lambda: fcntl.ioctl(0, termios.TIOCSCTTY, 0),
        )
        os.close(terminal)
        self.output = b""

    def __enter__(self):
        return self

    def __exit__(self, *_):
        self.program.kill()
        self.program.wait()

    def press(self, keys):
        os.write(self.keyboard, keys.encode())

    def screen(self):
        """Plays the output so far, with just the escape sequences that place or erase text."""
        rows, row, column = {}, 0, 0
        output = self.output.decode(errors="ignore")
        for numbers, command, char in re.findall(r"\x1b\[([?\d;]*)([A-Za-z])|(.)", output):
            if char:
                rows.setdefault(row, {})[column] = char
                column += 1
            elif command == "H":
                row, column = (int(number) - 1 for number in numbers.split(";"))
            elif command == "K":
                rows[row] = {at: kept for at, kept in rows.get(row, {}).items() if numbers != "2" and at < column}
            elif command == "J":
                rows = {}
        return "\n".join("".join(rows.get(row, {}).get(at, " ") for at in range(COLUMNS)) for row in range(ROWS))

    def wait_for(self, text, seconds=60):
        deadline = time.monotonic() + seconds
        while text not in self.screen():
            is_ready, _, _ = select.select([self.keyboard], [], [], max(deadline - time.monotonic(), 0))
            assert is_ready, f"it didn't show {text!r} within {seconds} s, but\n{self.screen()}"
            self.output += os.read(self.keyboard, 65536)

    def wait_for_exit(self):
        try:
            while os.read(self.keyboard, 65536):
                pass
        except OSError:
            pass  # The terminal is closed.
        return self.program.wait()

    def close(self):
        os.close(self.keyboard)
