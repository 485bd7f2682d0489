#!/usr/bin/env python3
"""Ends the built program, $PROGRAM, while it writes the notes on a draw that it has just shown."""
import itertools
import time

from standings import write_open_tournament
from window import Window


def shown_lines(window):
    return [row[:50] for row in window.screen().splitlines()[3:19]]


for team_count, key, ending in itertools.product([1024, 4096], "e4", ["close", "terminate"]):
    name = f"{team_count}_{key}_{ending}"
    write_open_tournament(name, team_count)
    with Window(f"{name}.csv") as window:
        window.wait_for("Team1 (1), rated")
        window.press("d")
        window.wait_for("teams moved")
        drawn = shown_lines(window)
        window.press(key)
        time.sleep(1)
        if ending == "close":
            window.close()
        else:
            window.program.terminate()
        ended = time.monotonic()
        window.wait_for_exit()
        assert time.monotonic() - ended < 3, f"{name} kept its draft from the next run"

    with Window(f"{name}.csv") as window:
        window.wait_for(", rated")
        assert shown_lines(window) == drawn, f"{name} lost the draw"
