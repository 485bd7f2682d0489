#!/usr/bin/env python3
"""Repairs 128 teams in the built program, $PROGRAM, within three seconds and the same each time."""
import os
import random
import shutil

from standings import write_groups, write_standings
from window import run_with_keys

TEAMS = 128


def write_all_tied(name, games):
    rng = random.Random(1)
    opponents = [";".join(f"Team{other + 1}" for other in rng.sample(range(TEAMS), games)) for _ in range(TEAMS)]
    rows = [("", 1, 2500 - team, played) for team, played in enumerate(opponents)]
    write_standings(name, rows, columns=("group", "place", "rating", "played"))


def seconds_used():
    """Returns the time of all the runs so far, by the processor and not the clock, since tests share the machine."""
    times = os.times()
    return times.children_user + times.children_system


def export_after(name, keys):
    before = seconds_used()
    run_with_keys(keys + "e", f"{name}.csv", columns=80)
    seconds = seconds_used() - before
    assert seconds < 3, (name, seconds)
    with open(f"{name}.bracket.txt", encoding="utf-8") as file:
        return file.read()


write_groups("twos", TEAMS, 64)
write_groups("fours", TEAMS, 32)
write_groups("eights", TEAMS, 16)
write_all_tied("swiss", games=60)

for name, settings, can_be_cleared in [
    ("twos", "+++tttt", True),
    ("fours", "++", True),
    ("eights", "+++", False),
    ("swiss", "+++tttt", False),
]:
    text = export_after(name, settings + "a\r")
    assert "Removes:" in text or "Puts later" in text, name
    assert "Created:" not in text, name
    assert ("This bracket has none." in text) == can_be_cleared, name

    shutil.copy(f"{name}.csv", f"{name}-again.csv")
    assert export_after(f"{name}-again", settings + "a\r") == text, name
