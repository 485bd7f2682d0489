# Reviews

## 2027-01-08, after drawing lots was added

### Bugs
**1. After a draw in a large open tournament, the export or page 4 freezes the program for minutes.**

- **Input:** 2,048 teams with no group, all in place 1, as in an open qualifier that's drawn at random. Press `d`, and then `e` or `4`.

      python3 -c "print('team,group,place,rating'); [print(f'Team{s+1},,1,{2500-s//2}') for s in range(2048)]" > open.csv
      tmp/main open.csv

- **Right answer:** the export or the notes in seconds. There's no limit on teams, the draw itself is done in a moment, and the export is about 2,000 departures in under 6 MB.
- **What it did:** `e` took 113 s, and `4` took 109 s. Meanwhile the screen stayed as it was, with no sign of work, and Ctrl-C did nothing until the wait was over. Twice the teams take about eight times as long: 1.4 s for 512, and 12 s for 1,024. Drawing just the runners-up of 1,024 groups of two took 52 s. Tab goes through page 4, so going round the pages waits too. The draw was saved, and the export did arrive.

I found no wrong bracket, flag, chance or draw, and no panic.

### For the owner to decide
I saw each of these happen. None is a clear bug, but each could hurt.

- **Should 1.910 be refused in a file with tabs, as it is with semicolons?** Save examples/major.csv with tabs, and with ratings written as 1.910, 1.795 and so on. They're read as less than 2, with no warning, and with `--advance 2` every team has 12.5% for the title.
- **Should quitting save a draft whose file has gone or changed?** Make a draw, delete or replace the draft's file while the run is open, and press `q`. It exits with 0, says nothing and doesn't save again, so the draw is lost.
- **Is it all right that clearing /tmp unlocks an open draft?** Make a draw, and remove that run's /tmp/seeder-….lock. A second run then opens the same draft, and its `R` overwrites the draw. The first run still exits with 0. That breaks rule 8 in NOTES.md.
- **Should `--out` refuse a draft that isn't open?** If it names another event's saved draft, `e` replaces that with the export, without asking.
- **Should the export say that lots were drawn?** One draw of four runners-up can be listed as three swaps, each with who gained, so teams could take it for the organizer's choice. The ticket does ask that it be treated like any bracket.

### What I tried
All of it was in the built program, on a terminal.

- 2,000 runs of random keys with 2 to 40 teams, mixing draws, swaps, overrides, locks, suggestions, repairs and undo. A separate model checked each export's bracket, flags and chances, and replayed its departures with their flags, byes and who gained. All agreed.
- 2,400 fresh runs of the ticket's first case. Each of the 24 orders came up between 81 and 121 times.
- `d` with a bye selected, a lock, an override, the help open, another page open and either question about byes showing. A correction after a draw.
- About 30 odd standings: other separators, a byte order mark, ragged rows, repeated columns, numbers that aren't finite, and names with emoji, accents or `;`. Odd file names, and screens down to one cell.
- A draft that's cut short, empty, doubled, linked or open twice, and an export onto the standings or the draft. A hangup, SIGTERM and Ctrl-C just after an edit lost nothing.
- `a` on 65 to 128 teams, including drawn brackets and long lists in `played`. Each took under a second.
