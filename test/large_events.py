"""Large events, and a check of how soon their notes are written. The notes_ scripts import it."""
import hashlib
import json
import random

from standings import write_groups, write_open_tournament
from window import Window

# The time depends on the byes, the overrides and the flags, as well as on the size.
# Each has: team_count, overrides_byes, group_size, early_rounds, top_seeds
MIXES = [
    (513, True, 3, 5, 4),
    (683, True, 1, 0, 1024),
    (768, False, 4, 9, 64),
    (900, True, 900, 5, 2),
    (1023, False, 32, 9, 256),
    (1025, False, 5, 5, 4),
    (1536, True, 16, 10, 128),
]

# The start of each export's SHA-256, as it was written before any of the work was made faster.
#
# These depend on the order in which write_events uses its one `rng`. Adding, dropping or moving a
# use of it changes every event after that, so add a new event at the end.
DIGESTS = {
    "drawn1024": "a17cae1de3efc540",
    "drawn2048": "c0fc9d6a4ec79470",
    "rerated": "4e0593702bb75fcc",
    "mixed513": "a1936a1653e3f684",
    "mixed683": "4fd3a53e0f52cd9e",
    "mixed768": "73f0267aff9af0c8",
    "mixed900": "0cdcf003ecc25a0e",
    "mixed1023": "faba83c79dc6ccb2",
    "mixed1025": "5dea0efe9f528e0a",
    "mixed1536": "3cfb85e877545139",
}


def write_events():
    """Writes the standings for every name in DIGESTS, and a draft for each but "rerated"."""
    rng = random.Random(1)
    for team_count in [1024, 2048]:
        write_open_tournament(f"drawn{team_count}", team_count)
        write_draft(f"drawn{team_count}", rng.sample(range(team_count), team_count))

    for name in ["first_rated", "rerated"]:
        write_groups(name, 1000, 250, random_ratings(rng, 1000))

    for team_count, overrides_byes, group_size, early_rounds, top_seeds in MIXES:
        name = f"mixed{team_count}"
        ratings = sorted(random_ratings(rng, team_count), reverse=True)
        write_groups(name, team_count, team_count // group_size, ratings)
        write_draft(name, drawn_slots(rng, team_count, overrides_byes), early_rounds, top_seeds)


def random_ratings(rng, team_count):
    return [rng.randint(1000, 2500) for _ in range(team_count)]


def drawn_slots(rng, team_count, overrides_byes):
    """Puts the teams and the byes on any lines."""
    size = 1 << (team_count - 1).bit_length()
    bye_count = size - team_count
    teams = rng.sample(range(team_count), team_count)
    if not overrides_byes:
        teams.sort(key=lambda team: team >= bye_count)
    matches = [[team, None] for team in teams[:bye_count]]
    matches += [teams[at : at + 2] for at in range(bye_count, team_count, 2)]
    rng.shuffle(matches)
    return [slot for match in matches for slot in rng.sample(match, 2)]


def write_draft(name, slots, early_rounds=5, top_seeds=4):
    """The teams must be seeded in the order of their numbers."""
    lines = [line for _, line in sorted((team, line) for line, team in enumerate(slots) if team is not None)]
    bye_count = len(slots) - len(lines)
    granted = [team for team, line in enumerate(lines) if team >= bye_count and slots[line ^ 1] is None]
    draft = {
        "bracket": {"slots": slots, "places": lines, "granted_byes": granted},
        "policy": {"early_rounds": early_rounds, "top_seeds": top_seeds},
    }
    with open(f"{name}.draft.json", "w") as file:
        json.dump({"seeding": [f"Team{team + 1}" for team in range(len(lines))], "draft": draft}, file)


def check_notes(name, team_count, answers_about_byes=False):
    """Checks the time of the export and of page 4, and the export's text."""
    seconds = 5 if team_count <= 1024 else 30
    with Window(f"{name}.csv") as window:
        if answers_about_byes:
            window.wait_for("override the byes?")
            window.press("y")
        window.wait_for("Space pick up")
        for key, result in [("e", "Exported to"), ("4", "These swaps turn")]:
            window.press(key)
            if team_count > 1024:
                window.wait_for("Working", 1)
            window.wait_for(result, seconds)
            assert "Working" not in window.screen()

    with open(f"{name}.bracket.txt", "rb") as file:
        assert hashlib.sha256(file.read()).hexdigest()[:16] == DIGESTS[name], name
