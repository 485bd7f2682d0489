#!/usr/bin/env python3
"""Times the export and page 4 of large brackets in the built program, $PROGRAM."""
import hashlib
import json
import random

from standings import write_groups, write_open_tournament
from window import Window, run_with_keys

# The start of each export's SHA-256, as it was written before any of the work was made faster.
DIGESTS = {
    "drawn1024": "a17cae1de3efc540",
    "drawn2048": "c0fc9d6a4ec79470",
    "rerated": "4e0593702bb75fcc",
    "mixed513": "a1936a1653e3f684",
    "mixed683": "4fd3a53e0f52cd9e",
    "mixed768": "73f0267aff9af0c8",
    "mixed900": "0cdcf003ecc25a0e",
    "mixed1023": "faba83c79dc6ccb2",
    "mixed1025": "5dea0efe9f528e0a",
    "mixed1536": "3cfb85e877545139",
}


def write_draft(name, slots, early_rounds=5, top_seeds=4):
    """The teams must be seeded in the order of their numbers."""
    places = [place for _, place in sorted((team, place) for place, team in enumerate(slots) if team is not None)]
    bye_count = len(slots) - len(places)
    granted = [team for team, place in enumerate(places) if team >= bye_count and slots[place ^ 1] is None]
    draft = {
        "bracket": {"slots": slots, "places": places, "granted_byes": granted},
        "policy": {"early_rounds": early_rounds, "top_seeds": top_seeds},
    }
    with open(f"{name}.draft.json", "w") as file:
        json.dump({"seeding": [f"Team{team + 1}" for team in range(len(places))], "draft": draft}, file)


def random_ratings(team_count):
    return [rng.randint(1000, 2500) for _ in range(team_count)]


def check(name, team_count, answers_about_byes=False):
    seconds = 5 if team_count <= 1024 else 30
    with Window(f"{name}.csv") as window:
        if answers_about_byes:
            window.wait_for("override the byes?")
            window.press("y")
        window.wait_for("Space pick up")
        for key, result in [("e", "Exported to"), ("4", "These swaps turn")]:
            window.press(key)
            if team_count > 1024:
                window.wait_for("Working", 1)
            window.wait_for(result, seconds)
            assert "Working" not in window.screen()

    with open(f"{name}.bracket.txt", "rb") as file:
        assert hashlib.sha256(file.read()).hexdigest()[:16] == DIGESTS[name], name


rng = random.Random(1)
for team_count in [1024, 2048]:
    name = f"drawn{team_count}"
    write_open_tournament(name, team_count)
    write_draft(name, rng.sample(range(team_count), team_count))
    check(name, team_count)

# A lock keeps the lines while every seed changes, which leaves the byes with the wrong teams.
write_groups("rerated", 1000, 250, random_ratings(1000))
run_with_keys("l", "rerated.csv")
write_groups("rerated", 1000, 250, random_ratings(1000))
check("rerated", 1000, answers_about_byes=True)


def drawn_slots(team_count, overrides_byes):
    """Puts the teams and the byes on any lines."""
    size = 1 << (team_count - 1).bit_length()
    bye_count = size - team_count
    teams = rng.sample(range(team_count), team_count)
    if not overrides_byes:
        teams.sort(key=lambda team: team >= bye_count)
    matches = [[team, None] for team in teams[:bye_count]]
    matches += [teams[at : at + 2] for at in range(bye_count, team_count, 2)]
    rng.shuffle(matches)
    return [slot for match in matches for slot in rng.sample(match, 2)]


# The time depends on the byes, the overrides and the flags, as well as on the size.
for team_count, overrides_byes, group_size, early_rounds, top_seeds in [
    (513, True, 3, 5, 4),
    (683, True, 1, 0, 1024),
    (768, False, 4, 9, 64),
    (900, True, 900, 5, 2),
    (1023, False, 32, 9, 256),
    (1025, False, 5, 5, 4),
    (1536, True, 16, 10, 128),
]:
    name = f"mixed{team_count}"
    write_groups(name, team_count, team_count // group_size, sorted(random_ratings(team_count), reverse=True))
    write_draft(name, drawn_slots(team_count, overrides_byes), early_rounds, top_seeds)
    check(name, team_count)
