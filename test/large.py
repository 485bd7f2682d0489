#!/usr/bin/env python3
"""Edits and exports a large open tournament in the built program, $PROGRAM."""
import re

from standings import write_groups
from window import run_with_keys

TEAMS = 1000
LINES = 1024
GROUPS = 125

write_groups("open", TEAMS, GROUPS)

# Take five suggestions, visit each page and export.
run_with_keys("s\r" * 5 + "234e", "open.csv", rows=40, columns=140)

with open("open.bracket.txt", encoding="utf-8") as file:
    drawing, notes = file.read().split("Departures from standard seeding")
slots = re.findall(r"^(Team\d+|bye) ", drawing, re.MULTILINE)
matches = [set(slots[line : line + 2]) for line in range(0, len(slots), 2)]
names = [f"Team{seed + 1}" for seed in range(TEAMS)]

assert sorted(slots) == sorted(names + ["bye"] * (LINES - TEAMS))
assert all({name, "bye"} in matches for name in names[: LINES - TEAMS])
assert notes.count("Avoided:") >= 5 and "Created:" not in notes and "Gained" in notes
