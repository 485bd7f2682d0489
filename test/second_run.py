#!/usr/bin/env python3
"""Opens one draft from two folders in the built program, $PROGRAM, with the system's real locks."""
import os
import subprocess

from standings import write_groups
from window import PATIENCE, Window

os.mkdir("events")
write_groups("cup", 2, 2)

# The second time, the last window has been killed.
for _ in range(2):
    with Window("cup.csv", columns=80) as first:
        first.wait_for("Team1")
        second = subprocess.run(
            [os.environ["PROGRAM"], "../cup.csv", "--draft", "../cup.draft.json"],
            cwd="events",
            capture_output=True,
            text=True,
            timeout=PATIENCE,
        )
    assert second.returncode == 1
    assert second.stderr == "seeder: ../cup.draft.json is in use by another run\n", second.stderr
