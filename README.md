# Tournament bracket seeder

A full-screen terminal editor that turns group results into a knockout bracket. It shows the earliest round in which any two teams can meet, and how each swap changes everyone's chances. It flags early rematches and crowded top seeds, and removes them one swap at a time or by repairing the whole bracket. It exports the bracket with a note on each departure from standard seeding, which says what it does to the flags and who gained.

    stet build
    tmp/main examples/major.csv --advance 3

That takes the first three of each group, which makes twelve teams and four byes. Press `a` and Enter to repair the bracket, `4` to read why each team moved and who gained, and `e` to write major.bracket.txt in the current folder. Each edit is saved in major.draft.json before the screen shows it, and the next run carries on from it. `--out FILE` and `--draft FILE` choose other names. A second run on a draft that's open is refused.

## The standings
A CSV file with a row for each team. Other columns are ignored.

| Column | What it holds |
|-|-|
| team | Its name |
| group | Teams in one group count as having played each other. Leave all the cells blank for a Swiss stage |
| place | Where it finished in its group. To set the seeds yourself, number all the teams here |
| rating | An Elo rating, where a lead of 400 wins ten matches in eleven |
| points | Optional. It ranks teams that have the same place, and rating breaks any tie that's left |
| played | Optional. Other teams that it has played, with `;` between them |

Standings in which some rows have a group and others have none, as merged cells leave them, are refused, whether or not those rows advance. A team from no group, such as an invited one, can be given a group of its own. In a group's name, any run of spaces counts as one space.

`--advance N` is refused if a tie would have a group send more than N teams. If you forget the option, or give another N than your draft needs, you're told which opens it.

You can correct the standings between runs. As long as the teams are the same, each stays on its line with its lock, and you're told whose seed changed. You're asked first if that leaves a bye with the wrong team. A draft in standard seeding with no locks takes the new standard seeding instead. But if it was a correction that made your lines match standard seeding, they stay yours until you press `R`. So if you make a correction and take it back, every team has the line that it had.

## Keys
| Key | What it does |
|-|-|
| `1` `2` `3` `4`, Tab | Show the bracket, everyone's chances, where each pair can meet, or the export's notes |
| ↑ ↓ | Move |
| → ← | Widen the selection to a whole branch, or narrow it |
| Space, Enter | Pick up the selection (`*`). Move to preview a swap, and press again to make it, or Esc not to |
| `y` `n` | Answer when a swap or a correction would override the byes |
| `l` | Lock a team in its place (`#`), or unlock it |
| `f` `F` | Go to the next or previous early meeting (`!`) |
| `s` | Suggest a swap that removes it. Press again for another, or Enter to make it |
| `a` | Propose a repair of the whole bracket. ↑ and ↓ scroll its moves, Enter makes it, and Esc drops it |
| `d` | Draw lots for the selected team's finishing place |
| `+` `-` `t` | Flag rematches in more or fewer rounds, or change how many top seeds to keep apart |
| `u` `r` `R` | Undo, redo, or go back to standard seeding |
| `e` `?` `q` | Export, list the keys, or quit |

Changes of chance are in percentage points. After a large draw, the export and page 4 each take up to 5 seconds for 1,024 teams, and 30 for 2,048. The last row says "Working…" meanwhile, and keys wait their turn.

## Repairs
A repair moves winners only among winners, runners-up among runners-up, and so on. Locked teams stay, nobody gains or loses a bye, no new pair is flagged, and no flagged meeting comes earlier. The best one has:

1. the fewest flags in the first round, then in the second, and so on
2. then the fewest moved teams
3. then the smallest total gap in seed between each moved team and the team whose line it takes
4. then the better seed on seed 1's line, or else on seed 2's, and so on

`a` proposes one only if it does better than your bracket by the first of those. It says whether that's the best possible or only the best found, and otherwise whether no repair exists or it only found none. Its work is limited by counting and not by the clock, so the same standings and draft always get the same answer. Up to 128 teams, that takes about a second at most.

## Drawing lots
Select a runner-up and press `d`, and the runners-up are dealt at random among the lines that they hold now. Any other finishing place works the same way. A team may draw its own line, and flags play no part, so draw again or press `a` if you don't like the result. A draw is one edit: `u` takes it back, and `r` brings back that same draw.

Locked teams stay out of a draw. If only some teams of the place have byes, those draw among themselves and so do the rest, so nobody gains or loses a bye. You're told when either applies.

## What to watch for
- A number such as 1.910, which may mean 1910, is refused only in a file with semicolons between its cells. With commas or tabs it's read as less than 2.
- Standings with the same file name, such as week1/standings.csv and week2/standings.csv, share a draft and an export if you run them from one folder. Use `--draft` and `--out` to keep them apart.
- `--out` replaces whatever file it names without asking, even another event's draft, if no run has that open.
- The standings are read only on opening. If you change them during a run, the screen and the export keep the old ones until the next.
- Removing an open draft, or its lock in /tmp, isn't noticed. A removed draft isn't written again until your next edit, and without the lock a second run can overwrite it.

## What's proved
These hold for any number of teams, whenever the calculation finishes. No proof rules out a crash, or reaches as far as the words on the screen or in the export.

- **Teams and byes.** In every bracket, each team appears exactly once, two byes never face each other, and a team with a bye is one of the highest seeds or else is recorded as an override. Standard seeding gives the byes to the highest seeds, and opens with the best against the worst.
- **Swaps.** A swap exchanges its two sides and moves nothing else. Unless it's made as an override, it gives no lower seed a new bye and takes none from a highest seed. It's refused only for a lock or one of the rules on byes, and a reset only for a lock.
- **Locks.** No swap, repair, draw, reset, undo or redo moves a locked team. Locking or unlocking one team leaves the other locks alone.
- **Corrections.** Teams are matched by name, and the same names always match. Every team keeps its line, its bye and its lock, except that a draft in standard seeding with no locks takes the new standard seeding, unless a correction has made your lines standard since your last reset. Making a correction and taking it back leaves every team on the line that it had. The settings for flags stay. If that leaves a team with a bye that it doesn't earn, or without one that it does, you're asked about it, unless your override had already left it so. Nothing is saved or exported until you answer. Each of those steps is proved by itself, and that they work together when a draft opens is only tested.
- **Ties.** With `--advance N`, no group sends more than N teams. That holds because the program counts them each time, and refuses the standings otherwise. That other ties are accepted is only tested.
- **Groups.** Of the teams that advance, either all have a group or none has. That holds because the program checks each time, and refuses the standings otherwise. That it checks the other rows too, accepts sound standings, and takes any run of spaces as one, is only tested.
- **Meetings.** The round in which two teams can meet is the first in which their places feed the same match.
- **Flags.** The list has each early rematch and each crowded pair of top seeds once, the earliest first, and nothing else. Each flag has the right teams, round and kind. Which teams have already played is only tested.
- **Suggestions.** A suggested swap puts its flagged meeting later and removes the flag. It flags no new pair, brings no flagged meeting earlier, moves no locked team and changes nobody's bye. That holds because the program checks each candidate before it offers it.
- **Repairs.** A repair moves teams only among those of their own finishing place, moves no locked team and changes nobody's bye. It puts some flagged meeting later, flags no new pair and brings no flagged meeting earlier. One that's called the best possible is the best by all four rules, and if the answer is that none exists, none does. That the search finds a repair, or gets far enough to be sure, is only tested.
- **Draws.** A draw moves teams only among the lines of the finishing place that's drawn, moves nobody from another place, and changes nobody's bye. Its fairness is proved only in part: the shuffle can reach each result in just one way. That no unlocked team of the place is left out, and that every result is equally likely, is only tested, and relies on the system's random numbers.
- **Previews.** A preview counts exactly the flags that the swap or repair removes, and those that it creates or brings earlier, and the edit then does what the preview said. The flags and the chances are always worked out from the current bracket. The chances' arithmetic is only tested.
- **Departures.** The export's departures come from a series of swaps that turns standard seeding into your bracket, though a match may end up upside down. A swap goes unlisted only if it doesn't change the round in which any two teams can meet. They needn't be the swaps that you made, or the fewest. Who gained from each is only tested.

## What's checked as it runs
- A draft is refused if it breaks the first sentence above on teams and byes, locks a team that isn't there, or has settings for flags that are out of range.
- An export is refused if it would replace the standings or take the name of a draft that's open.
- A run is refused if another on the same machine has its draft open. For that, each draft and export leaves an empty folder, /tmp/seeder-….lock, which needs no clearing up.

## What's only tested
- All chances, against playing out every result of small tournaments.
- That every acceptable swap gets suggested, and in what order.
- That `a` finds the best repair for up to sixteen teams with at most four in each finishing place. From standard seeding, with no locks, tied places or `played`, that it finds the best for up to eight groups of two, and clears every flag, where that's possible, for up to eight groups of four.
- That a draw can give every result that the locks and byes allow, each exactly as likely as any other, by going through every way that the lots can fall for up to six teams. That fresh runs draw differently.
- That `a` always ends, and answers for 128 teams within three seconds and the same each time.
- That the search for departures finishes and lists them in order, that one swap is one departure, and that they move only the byes that you moved.
- The export's text, which is read back for generated brackets: the places, the byes, the early meetings, the chances, and each departure's flags and who gained from it.
- That the export and page 4 keep to their times for up to 2,048 teams, and say that they're working.
- Reading and seeding the standings, who has played whom, `--advance` and which one opens a draft, and the later rounds of standard seeding.
- That two runs are kept apart however a draft's name is spelled or linked, and that a killed run frees its draft.
- That undo and redo bring back the right draft, and saving, including that an edit that the screen has shown outlasts a closed terminal, SIGTERM or a kill.
- The screen and the keys, including that only `y` makes an override, and that the preview, the suggestion and the repair on the screen are up to date.
