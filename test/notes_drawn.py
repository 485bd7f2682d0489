#!/usr/bin/env python3
"""Times the export and page 4 in the built program, $PROGRAM, after a large draw or correction."""
from large_events import check_notes, write_events
from window import run_with_keys

write_events()
check_notes("drawn1024", 1024)
check_notes("drawn2048", 2048)

# A lock keeps the lines while every seed changes, which leaves the byes with the wrong teams.
run_with_keys("l", "first_rated.csv", "--draft", "rerated.draft.json")
check_notes("rerated", 1000, answers_about_byes=True)
