#!/usr/bin/env python3
"""Exports from standings that come through a pipe, as in `$PROGRAM <(command)`."""
import fcntl
import os
import pty
import struct
import subprocess
import termios

reader, writer = os.pipe()
os.write(writer, b"team,group,place,rating\nOwls,A,1,1900\nFoxes,B,1,1500\n")
os.close(writer)

keyboard, terminal = pty.openpty()
fcntl.ioctl(terminal, termios.TIOCSWINSZ, struct.pack("4H", 24, 80, 0, 0))
program = subprocess.Popen(
    [os.environ["PROGRAM"], f"/dev/fd/{reader}", "--out", "piped.txt"],
    stdin=terminal,
    stdout=terminal,
    pass_fds=[reader],
)
os.close(terminal)

screen = b""
while b"Owls" not in screen:
    screen += os.read(keyboard, 4096)

os.write(keyboard, b"eq")
try:
    while os.read(keyboard, 4096):
        pass
except OSError:
    pass  # The program has closed the terminal.
assert program.wait() == 0

with open("piped.txt", encoding="utf-8") as file:
    assert "Owls (1)" in file.read()
