#!/usr/bin/env python3
"""Draws lots in the built program, $PROGRAM, whose random numbers are real."""
import json

from standings import write_groups
from window import run_with_keys


def slots_after(name, team_count, group_count, keys):
    write_groups(name, team_count, group_count)

    # The t changes a setting, so that there's a draft even if nobody moves.
    run_with_keys(keys + "t", f"{name}.csv", columns=80)
    with open(f"{name}.draft.json", encoding="utf-8") as file:
        return json.load(file)["draft"]["bracket"]["slots"]


# Twenty fresh runs draw the runners-up of four groups. They'd all agree once in 10^26 times.
first_draws = [slots_after(f"run{run}", 8, 4, "\x1b[Bd") for run in range(20)]
assert all(slots[::2] == [0, 3, 1, 2] and sorted(slots[1::2]) == [4, 5, 6, 7] for slots in first_draws)
assert any(slots != first_draws[0] for slots in first_draws)

# A thousand teams share one place. The first is locked, and the best 24 have byes.
standard = slots_after("standard", 1000, 1000, "")
drawn = slots_after("drawn", 1000, 1000, "ld")
assert drawn[0] == 0 and sorted(team for team in drawn if team is not None) == list(range(1000))
assert sorted(drawn[line ^ 1] for line, team in enumerate(drawn) if team is None) == list(range(24))
assert sum(was != now for was, now in zip(standard, drawn)) > 950
