# Tournament bracket seeder

This program is for an organizer who has to turn group results into a knockout bracket that the teams will accept as fair. It's a full-screen editor that runs in a terminal.

It starts from standard seeding, in which the best team opens against the worst. It flags early rematches, and top seeds that are crowded together. You can swap teams yourself, take its suggestions, have it repair the whole bracket, or draw lots. As you go, it shows the earliest round in which any two teams can meet, and how each swap changes everyone's chances. At the end it exports the bracket, with a note on who gained from each departure from standard seeding.

## A first bracket
Run these commands in this folder. They build the program, write the standings of two small groups, and open them.

```sh
stet build
cat > tmp/cup.csv <<END
team,group,place,rating
Owls,A,1,1900
Foxes,B,1,1800
Bears,B,2,1700
Wolves,A,2,1600
END
tmp/main tmp/cup.csv
```

The screen flags both semifinals, because standard seeding pairs teams that have already met in their groups. Press `a` to see a repair, Enter to make it, `e` to export and `q` to quit. The export is cup.bracket.txt, in the current folder, and it begins like this:

```text
Bracket
=======
               SF     F
Owls (1)   ─────┐
                ├─────┐
Bears (3)  ─────┘     │
                      ├── Champion
Foxes (2)  ─────┐     │
                ├─────┘
Wolves (4) ─────┘

Departures from standard seeding
================================
These swaps turn standard seeding into this bracket's pairings. Each one
is measured after those above it, in percentage points of the chance of
reaching each round. A team gained if its changes add up to more than 0.

1. Wolves (4) ↔ Bears (3)
   Removes: Owls v Wolves in the semifinals (rematch)
   Removes: Foxes v Bears in the semifinals (rematch)
                           F  Title
   Gained  Foxes (2)   +12.0   +5.6
           Wolves (4)   +8.9   +0.6
   Lost    Owls (1)     -8.9   -5.6
           Bears (3)   -12.0   -0.6
```

The rest of it lists the early meetings, any byes, and each team's chance of reaching every round.

The number after a team's name is its *seed*. Its *line* is its position in the bracket, and its *place* is where it finished in its group.

Your work is called the *draft*. Each edit is saved in cup.draft.json before the screen shows it, and the next run carries on from there. Each export replaces the last. `--draft FILE` and `--out FILE` choose other names for the two files.

For a larger event, try `tmp/main examples/major.csv --advance 3`. That takes the first three of each group, which makes twelve teams and four byes.

## The standings
The standings are a CSV file with a row for each team. Other columns are ignored.

| Column | What it holds |
|-|-|
| team | Its name |
| group | Teams in one group count as having played each other. Leave all the cells blank for a Swiss stage |
| place | Where it finished in its group. To set the seeds yourself, number all the teams here |
| rating | An Elo rating, where a lead of 400 wins ten matches in eleven |
| points | Optional. It ranks teams that have the same place, and rating breaks any tie that's left |
| played | Optional. Other teams that it has played, with `;` between them |

Standings in which some rows have a group and others have none, as merged cells leave them, are refused, whether or not those rows advance. A team from no group, such as an invited one, can be given a group of its own. In a group's name, any run of spaces counts as one space.

`--advance N` takes only the first N places of each group. It's refused if a tie would have a group send more than N teams. If you forget the option, or give another N than your draft needs, you're told which opens it.

## Correcting the standings
You can correct the standings between runs. As long as the teams are the same, each stays on its line with its lock, and you're told whose seed changed. You're asked first if that leaves a bye with the wrong team.

A draft in standard seeding with no locks takes the new standard seeding instead. But if it was a correction that made your lines match standard seeding, they stay yours until you press `R`. So if you make a correction and take it back, every team has the line that it had.

## Keys
| Key | What it does |
|-|-|
| `1` `2` `3` `4`, Tab | Show the bracket, everyone's chances, where each pair can meet, or the export's notes |
| ↑ ↓ | Move, as do Page Up, Page Down, Home and End |
| → ← | Widen the selection to a whole branch, or narrow it |
| Space, Enter | Pick up the selection (`*`). Move to preview a swap, and press again to make it, or Esc not to |
| `y` `n` | Answer when a swap or a correction would override the byes |
| `l` | Lock a team on its line (`#`), or unlock it |
| `f` `F` | Go to the next or previous early meeting (`!`) |
| `s` | Suggest a swap that removes it. Press again for another, or Enter to make it |
| `a` | Propose a repair of the whole bracket. ↑ and ↓ scroll its moves, Enter makes it, and Esc drops it |
| `d` | Draw lots for the selected team's finishing place |
| `+` `-` `t` | Flag rematches in more or fewer rounds, or change how many top seeds to keep apart |
| `c` | On the page of chances, switch between comparing with standard seeding and with the last edit |
| `u` `r` `R` | Undo, redo, or go back to standard seeding |
| `e` `?` `q` | Export, list the keys, or quit |

Changes of chance are in percentage points. After a large draw, the export and page 4 each take up to 5 seconds for 1,024 teams, and 30 for 2,048. The last row says "Working…" meanwhile, and keys wait their turn.

## Repairs
A repair moves winners only among winners, runners-up among runners-up, and so on. Locked teams stay, nobody gains or loses a bye, no new pair is flagged, and no flagged meeting comes earlier. The best one has:

1. the fewest flags in the first round, then in the second, and so on
2. then the fewest moved teams
3. then the smallest total gap in seed between each moved team and the team whose line it takes
4. then the better seed on seed 1's line, or else on seed 2's, and so on

`a` proposes one only if it does better than your bracket by the first of those. It says whether that's the best possible or only the best found, and otherwise whether no repair exists or it only found none. Its work is limited by counting and not by the clock, so the same standings and draft always get the same answer. Up to 128 teams, that takes about a second at most.

## Drawing lots
Select a runner-up and press `d`, and the runners-up are dealt at random among the lines that they hold now. Any other finishing place works the same way. A team may draw its own line, and flags play no part, so draw again or press `a` if you don't like the result. A draw is one edit: `u` takes it back, and `r` brings back that same draw.

Locked teams stay out of a draw. If only some teams of the place have byes, those draw among themselves and so do the rest, so nobody gains or loses a bye. You're told when either applies.

## What to watch for
- A number such as 1.910, which may mean 1910, is refused only in a file with semicolons between its cells. With commas or tabs it's read as less than 2.
- Standings with the same file name, such as week1/standings.csv and week2/standings.csv, share a draft and an export if you run them from one folder. Use `--draft` and `--out` to keep them apart.
- `--out` replaces whatever file it names without asking, even another event's draft, if no run has that open.
- The standings are read only on opening. If you change them during a run, the screen and the export keep the old ones until the next.
- Removing an open draft, or its lock in /tmp, isn't noticed. A removed draft isn't written again until your next edit, and without the lock a second run can overwrite it.

## What's proved, and what's only tested
A rule that's *proved* holds for any number of teams, whenever the calculation finishes. One that's *only tested* has been tried on examples, many of them generated. No proof rules out a crash, or reaches as far as the words on the screen or in the export.

### Teams and byes
It's proved that:
- Each team appears exactly once, and two byes never face each other.
- A team with a bye is one of the highest seeds, or else is recorded as an override.
- Standard seeding gives the byes to the highest seeds, and opens with the best against the worst.

The later rounds of standard seeding are only tested.

### Swaps and locks
It's proved that:
- A swap exchanges its two sides and moves nothing else.
- Unless it's made as an override, a swap gives no lower seed a new bye, and takes none from a highest seed.
- A swap is refused only for a lock or one of the rules on byes, and a reset only for a lock.
- No swap, repair, draw, reset, undo or redo moves a locked team.
- Locking or unlocking one team leaves the other locks alone.

It's only tested that `y` is the one key that makes an override, and that undo and redo bring back the right draft.

### Meetings, flags and chances
It's proved that:
- The round in which two teams can meet is the first in which their lines feed the same match.
- The list of flags has each early rematch and each crowded pair of top seeds once, and nothing else. Each has the right teams, round and kind, and the earliest come first.
- The flags and the chances are always worked out from the current bracket.
- A preview counts exactly the flags that the swap or repair removes, and those that it creates or brings earlier. The edit then does what the preview said.

Which teams have already played is only tested. So are the chances themselves, against playing out every result of small tournaments.

### Suggestions
The program checks each swap before it suggests it. It's proved that one that passes:
- puts its flagged meeting later, and removes the flag
- flags no new pair, and brings no flagged meeting earlier
- moves no locked team, and changes nobody's bye

It's only tested that every acceptable swap gets suggested, and in what order.

### Repairs
It's proved that:
- A repair moves teams only among those of their own finishing place, and changes nobody's bye.
- It puts some flagged meeting later, flags no new pair, and brings no flagged meeting earlier.
- One that's called the best possible is the best by all four rules. If the answer is that none exists, none does.

Whether the search finds a repair, or gets far enough to be sure, is only tested. The tests check that:
- It finds the best repair for up to sixteen teams with at most four in each finishing place.
- From standard seeding, with no locks, tied places or `played`, it finds the best for up to eight groups of two. For up to eight groups of four, it then clears every flag where that's possible.
- It always ends, and it answers for 128 teams within three seconds and the same each time.

### Draws
It's proved that:
- A draw moves teams only among the lines of the finishing place that's drawn, moves nobody from another place, and changes nobody's bye.
- The shuffle can reach each result in just one way, which is only a part of being fair.

The rest of its fairness is only tested, and relies on the system's random numbers. The tests go through every way that the lots can fall for up to six teams, and check that every result that the locks and byes allow is exactly as likely as any other. They also check that fresh runs draw differently.

### Corrections
It's proved that:
- Teams are matched by name, and the same names always match.
- Every team keeps its line, its bye and its lock, apart from the case above in which a draft takes the new standard seeding. The settings for flags always stay.
- Making a correction and taking it back leaves every team on the line that it had.
- You're asked about any team that's left with a bye that it doesn't earn, or without one that it does, unless your override had already left it so.
- Nothing is saved or exported until you answer.

Each of those steps is proved by itself. That they work together when a draft opens is only tested.

### The export
It's proved that:
- The departures come from a series of swaps that turns standard seeding into your bracket, though a match may end up upside down. They needn't be the swaps that you made, or the fewest.
- A swap goes unlisted only if it doesn't change the round in which any two teams can meet.

It's only tested that:
- The search for departures finishes, and lists them in order. One swap is one departure, and they move only the byes that you moved.
- The text has the right lines, byes, early meetings and chances, and each departure has the right flags and says who gained.
- The export and page 4 keep to their times for up to 2,048 teams, and say that they're working.

### The standings
The program checks two rules on every run, and it's proved that it refuses standings that break them:
- With `--advance N`, no group sends more than N teams.
- Of the teams that advance, either all have a group or none has.

All else about reading and seeding the standings is only tested. That includes accepting sound standings and other ties, checking the groups of teams that don't advance, the spaces in a group's name, and which `--advance` opens a draft.

### Files and the screen
The program checks these as it runs:
- A draft is refused if it breaks either of the first two rules on teams and byes, locks a team that isn't there, or has settings for flags that are out of range.
- An export is refused if it would replace the standings, or take the name of a draft that's open.
- A run is refused if another on the same machine has its draft open. For that, each draft and export leaves an empty folder, /tmp/seeder-….lock, which needs no clearing up.

It's only tested that:
- Two runs are kept apart however a draft's name is spelled or linked, and a killed run frees its draft.
- Drafts are saved, and an edit that the screen has shown outlasts a closed terminal, SIGTERM or a kill.
- The screen and the keys work as described, and the preview, the suggestion and the repair on the screen are up to date.
