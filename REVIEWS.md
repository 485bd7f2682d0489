# Reviews

## 2027-01-08, after drawing lots was added

### Bugs
**1. After a draw in a large open tournament, the export or page 4 freezes the program for minutes.**

- **Input:** 2,048 teams with no group, all in place 1, as in an open qualifier that's drawn at random. Press `d`, and then `e` or `4`.

      python3 -c "print('team,group,place,rating'); [print(f'Team{s+1},,1,{2500-s//2}') for s in range(2048)]" > open.csv
      tmp/main open.csv

- **Right answer:** the export or the notes in seconds. There's no limit on teams, the draw itself is done in a moment, and the export is about 2,000 departures in under 6 MB.
- **What it did:** `e` took 113 s, and `4` took 109 s. Meanwhile the screen stayed as it was, with no sign of work, and Ctrl-C did nothing until the wait was over. Twice the teams take about eight times as long: 1.4 s for 512, and 12 s for 1,024. Drawing just the runners-up of 1,024 groups of two took 52 s. Tab goes through page 4, so going round the pages waits too. The draw was saved, and the export did arrive.

I found no wrong bracket, flag, chance or draw, and no panic.

### For the owner to decide
I saw each of these happen. None is a clear bug, but each could hurt.

- **Should 1.910 be refused in a file with tabs, as it is with semicolons?** Save examples/major.csv with tabs, and with ratings written as 1.910, 1.795 and so on. They're read as less than 2, with no warning, and with `--advance 2` every team has 12.5% for the title.
- **Should quitting save a draft whose file has gone or changed?** Make a draw, delete or replace the draft's file while the run is open, and press `q`. It exits with 0, says nothing and doesn't save again, so the draw is lost.
- **Is it all right that clearing /tmp unlocks an open draft?** Make a draw, and remove that run's /tmp/seeder-….lock. A second run then opens the same draft, and its `R` overwrites the draw. The first run still exits with 0. That breaks rule 8 in NOTES.md.
- **Should `--out` refuse a draft that isn't open?** If it names another event's saved draft, `e` replaces that with the export, without asking.
- **Should the export say that lots were drawn?** One draw of four runners-up can be listed as three swaps, each with who gained, so teams could take it for the organizer's choice. The ticket does ask that it be treated like any bracket.

### What I tried
All of it was in the built program, on a terminal.

- 2,000 runs of random keys with 2 to 40 teams, mixing draws, swaps, overrides, locks, suggestions, repairs and undo. A separate model checked each export's bracket, flags and chances, and replayed its departures with their flags, byes and who gained. All agreed.
- 2,400 fresh runs of the ticket's first case. Each of the 24 orders came up between 81 and 121 times.
- `d` with a bye selected, a lock, an override, the help open, another page open and either question about byes showing. A correction after a draw.
- About 30 odd standings: other separators, a byte order mark, ragged rows, repeated columns, numbers that aren't finite, and names with emoji, accents or `;`. Odd file names, and screens down to one cell.
- A draft that's cut short, empty, doubled, linked or open twice, and an export onto the standings or the draft. A hangup, SIGTERM and Ctrl-C just after an edit lost nothing.
- `a` on 65 to 128 teams, including drawn brackets and long lists in `played`. Each took under a second.

## 2027-01-08, a second review, where the first didn't look

### Bugs
**1. A draw that's already on the screen is lost if the window is closed during the freeze above.** It takes a very large event and a quick second key.

- **Input:** open.csv from the review above, with no draft. Press `d`, and then `e` or `4` about 0.15 s after the result shows. Close the terminal while the program is frozen, as someone who takes it for hung would.
- **Right answer:** the next run has that draw. README.md says that work is saved as you go, and a draw can't be made again.
- **What it did:** the screen said "Drew lots for place 1, and 2045 teams moved", but 20 s later there was still no draft. After the terminal closed, the program ended without writing one. With 1,024 teams, SIGTERM and SIGHUP each lost the draw too. With 0.6 s between the keys, it was saved.

I found no wrong bracket, flag, chance, suggestion or repair, and no panic.

### For the owner to decide
I saw each of these happen. The first is the one that I'd look at.

- **Should taking back a correction be able to undo her work?** Run examples/major.csv with `--advance 2`, and press `a`, Enter and `q`. That swaps Neon Tigers with Void Runners, and clears both rematches. Give Red Kraken 7 points and Neon Tigers 6, and open and quit. Everyone keeps their line. Put the points back, and open it again: the repair is gone, both rematches are back, and there's nothing to undo. The notice says only that two teams changed seed, just as it did when nobody moved. This follows the settled rule on drafts in standard seeding, since the first correction made her bracket look like one.
- **Should a file in which only some teams have a group get a warning?** A spreadsheet with merged cells writes the group only on its first row. Blank the group of all but the winners in examples/major.csv, and use `--advance 2`. The screen says "No early meetings" and the export says "This bracket has none", though two quarterfinals are rematches. `Group A` with a no-break space, or with two spaces, also counts as another group.
- **Should a draft remember which standings it's for?** From one folder, week1/standings.csv and week2/standings.csv share a draft and an export. With the same teams, week 2 opens with week 1's draw as if it were a correction, and `R` and `e` then replace week 1's files.
- **Should a forgotten `--advance` be told apart from other teams?** Make a draft with `--advance 2`, and run without it. The message says that the draft "is for other teams. To start again, remove it", though it's sound and only the option is missing.
- **Should `e` warn if the standings have changed during the run?** It exports the old ratings, and says nothing of it.
- **Should `--out /dev/stdout` be refused?** It says "Exported", but the text goes onto the editor's own screen, and is gone after `q`.

### What I tried
All of it was in the built program, on a terminal.

- The screen, where the first review checked exports. A separate model followed 378 events of 2 to 24 teams, each through four runs with corrections between them, and 77,000 keys in all. It checked pages 1 to 3, previews, refusals, overrides, the number of suggestions and the one made, undo and redo, the changed seeds and 317 questions about byes. The standings had random separators, quoting and extra columns. All agreed.
- `a` on 18,000 events of five to eight groups of two to four, some uneven, under various settings for flags. It left flags in 833. A separate solver showed that 814 of those can't be cleared, and counting shows it for the other 19. Groups of two always got a sure answer.
- Each of the 5,466 single swaps of teams, byes or branches from standard seeding, for 3 to 24 teams. Each was exported as one departure, or as none if no meeting changed.
- `a`, `s`, undo and pages 2 and 3 with 256 to 2,048 teams, in groups or from a Swiss stage. The slowest took 2 s.
- Function keys, Ctrl and Alt keys, pasted text and mouse reports, none of which made an edit. Resizing on each page, and while a swap or a repair was proposed.
- About 30 more odd standings, exports to devices and pipes, and writes that fail partway, which left the old draft and export whole.
