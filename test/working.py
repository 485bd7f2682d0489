#!/usr/bin/env python3
"""Sends a signal, and then keys, to the built program, $PROGRAM, while it says that it's working."""
import json
import re
from pathlib import Path

from standings import write_open_tournament
from window import Window

write_open_tournament("open", 2048)
export = Path("open.bracket.txt")

# SIGTERM leaves the last export as it was.
with Window("open.csv") as window:
    window.wait_for("Space pick up")
    window.press("e")
    window.wait_for("Exported to")
    first_export = export.read_bytes()
    window.press("d")
    window.wait_for("teams moved")
    window.press("e")
    window.wait_for("Working…")
    window.program.terminate()
    window.wait_for_exit()

assert export.read_bytes() == first_export

# Keys wait their turn. This run opens with the draw above.
with Window("open.csv") as window:
    window.wait_for("Space pick up")
    window.press("e")
    window.wait_for("Working…")
    window.press("lq")
    assert window.wait_for_exit() == 0

bracket = json.loads(Path("open.draft.json").read_bytes())["draft"]["bracket"]
drawing, notes = export.read_text(encoding="utf-8").split("Departures from standard seeding")
exported_seeds = [int(seed) - 1 for seed in re.findall(r"^Team\d+ \((\d+)\)", drawing, re.MULTILINE)]
assert exported_seeds == bracket["slots"] and "These swaps turn" in notes
assert bracket["locked"] == [bracket["slots"][0]]
