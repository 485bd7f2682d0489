#!/usr/bin/env python3
"""Repairs 128 teams in the built program, $PROGRAM, within three seconds and the same each time."""
import fcntl
import os
import pty
import random
import struct
import subprocess
import termios

TEAMS = 128


def in_groups(count):
    return [f"Team{seed + 1},G{seed % count},{seed // count + 1},{2500 - seed}," for seed in range(TEAMS)]


def all_tied(games):
    rng = random.Random(1)
    return [
        f"Team{seed + 1},,1,{2500 - seed},"
        + ";".join(f"Team{other + 1}" for other in rng.sample(range(TEAMS), games))
        for seed in range(TEAMS)
    ]


def export_after(name, rows, keys):
    with open(f"{name}.csv", "w") as file:
        file.write("\n".join(["team,group,place,rating,played"] + rows))

    keyboard, terminal = pty.openpty()
    fcntl.ioctl(terminal, termios.TIOCSWINSZ, struct.pack("4H", 24, 80, 0, 0))
    program = subprocess.Popen([os.environ["PROGRAM"], f"{name}.csv"], stdin=terminal, stdout=terminal)
    os.close(terminal)

    screen = b""
    while b"Team1" not in screen:
        screen += os.read(keyboard, 4096)

    os.write(keyboard, keys + b"eq")
    try:
        while os.read(keyboard, 4096):
            pass
    except OSError:
        pass  # The program has closed the terminal.

    # This is the processor's time and not the clock's, since other tests share the machine.
    _, status, usage = os.wait4(program.pid, 0)
    assert status == 0
    assert usage.ru_utime + usage.ru_stime < 3, (name, usage)
    with open(f"{name}.bracket.txt", encoding="utf-8") as file:
        return file.read()


for name, rows, settings, can_be_cleared in [
    ("twos", in_groups(64), b"+++tttt", True),
    ("fours", in_groups(32), b"++", True),
    ("eights", in_groups(16), b"+++", False),
    ("swiss", all_tied(60), b"+++tttt", False),
]:
    text = export_after(name, rows, settings + b"a\r")
    assert "Removes:" in text or "Puts later" in text, name
    assert "Created:" not in text, name
    assert ("This bracket has none." in text) == can_be_cleared, name
    assert export_after(f"{name}-again", rows, settings + b"a\r") == text, name
