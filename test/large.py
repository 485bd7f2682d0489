#!/usr/bin/env python3
"""Edits and exports a large open tournament in the built program, $PROGRAM."""
import fcntl
import os
import pty
import re
import struct
import subprocess
import termios

TEAMS = 1000
PLACES = 1024
GROUPS = 125

with open("open.csv", "w") as file:
    file.write("team,group,place,rating\n")
    for seed in range(TEAMS):
        file.write(f"Team{seed + 1},G{seed % GROUPS},{seed // GROUPS + 1},{2500 - seed}\n")

keyboard, terminal = pty.openpty()
fcntl.ioctl(terminal, termios.TIOCSWINSZ, struct.pack("4H", 40, 140, 0, 0))
program = subprocess.Popen([os.environ["PROGRAM"], "open.csv"], stdin=terminal, stdout=terminal)
os.close(terminal)

screen = b""
while b"Team1" not in screen:
    screen += os.read(keyboard, 4096)

# Take five suggestions, visit each page, export and quit.
os.write(keyboard, b"s\r" * 5 + b"234eq")
try:
    while os.read(keyboard, 4096):
        pass
except OSError:
    pass  # The program has closed the terminal.
assert program.wait() == 0

with open("open.bracket.txt", encoding="utf-8") as file:
    drawing, notes = file.read().split("Departures from standard seeding")
slots = re.findall(r"^(Team\d+|bye) ", drawing, re.MULTILINE)
matches = [set(slots[place : place + 2]) for place in range(0, len(slots), 2)]
names = [f"Team{seed + 1}" for seed in range(TEAMS)]

assert sorted(slots) == sorted(names + ["bye"] * (PLACES - TEAMS))
assert all({name, "bye"} in matches for name in names[: PLACES - TEAMS])
assert notes.count("Avoided:") >= 5 and "Created:" not in notes and "Gained" in notes
