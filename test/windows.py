#!/usr/bin/env python3
"""Opens one draft from two folders in the built program, $PROGRAM, with the system's real locks."""
import fcntl
import os
import pty
import struct
import subprocess
import termios

os.mkdir("events")
with open("cup.csv", "w") as file:
    file.write("team,group,place,rating\nOwls,A,1,1900\nFoxes,B,1,1500\n")


def open_window():
    keyboard, terminal = pty.openpty()
    fcntl.ioctl(terminal, termios.TIOCSWINSZ, struct.pack("4H", 24, 80, 0, 0))
    program = subprocess.Popen([os.environ["PROGRAM"], "cup.csv"], stdin=terminal, stdout=terminal)
    os.close(terminal)

    screen = b""
    while b"Owls" not in screen:
        screen += os.read(keyboard, 4096)
    return program


# The second time, the last window has been killed.
for _ in range(2):
    first = open_window()
    second = subprocess.run(
        [os.environ["PROGRAM"], "../cup.csv", "--draft", "../cup.draft.json"],
        cwd="events",
        capture_output=True,
        text=True,
    )
    first.kill()
    first.wait()
    assert second.returncode == 1
    assert second.stderr == "seeder: ../cup.draft.json is in use by another run\n", second.stderr
