#!/usr/bin/env python3
"""Times the export and page 4 in the built program, $PROGRAM, with any mix of byes, overrides and flags."""
from large_events import MIXES, check_notes, write_events

write_events()
for team_count, *_ in MIXES:
    check_notes(f"mixed{team_count}", team_count)
