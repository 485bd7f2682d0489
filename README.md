# Tournament bracket seeder

A full-screen terminal editor that turns group results into a knockout bracket. It shows the earliest round in which any two teams can meet, and how each swap changes everyone's chances. It flags early rematches and crowded top seeds, suggests swaps that remove them, and exports the bracket with a note on who gained from each departure from standard seeding.

    stet build
    tmp/main examples/major.csv --advance 3

That takes the first three of each group, which makes twelve teams and four byes. Press `s` and Enter until nothing is flagged, `4` to read who gained, and `e` to write major.bracket.txt in the current folder. Your work is saved as you go in major.draft.json, and the next run carries on from it. `--out FILE` and `--draft FILE` choose other names.

## The standings
A CSV file with a row for each team. Other columns are ignored.

| Column | What it holds |
|-|-|
| team | Its name |
| group | Teams in one group count as having played each other. Leave the cells blank for a Swiss stage |
| place | Where it finished in its group. To set the seeds yourself, number all the teams here |
| rating | An Elo rating, where a lead of 400 wins ten matches in eleven |
| points | Optional. It ranks teams that have the same place, and rating breaks any tie that's left |
| played | Optional. Other teams that it has played, with `;` between them |

## Keys
| Key | What it does |
|-|-|
| `1` `2` `3` `4`, Tab | Show the bracket, everyone's chances, where each pair can meet, or the export's notes |
| ↑ ↓ | Move |
| → ← | Widen the selection to a whole branch, or narrow it |
| Space, Enter | Pick up the selection (`*`). Move to preview a swap, and press again to make it, or Esc not to |
| `y` `n` | Answer when a swap would override the byes |
| `l` | Lock a team in its place (`#`), or unlock it |
| `f` `F` | Go to the next or previous early meeting (`!`) |
| `s` | Suggest a swap that removes it. Press again for another, or Enter to make it |
| `+` `-` `t` | Flag rematches in more or fewer rounds, or change how many top seeds to keep apart |
| `u` `r` `R` | Undo, redo, or go back to standard seeding |
| `e` `?` `q` | Export, list the keys, or quit |

Changes of chance are in percentage points.

## What's proved
- In every bracket, each team appears exactly once, two byes never face each other, and a team with a bye is one of the highest seeds or is recorded as an override. A draft that's read from a file is checked for the same as it's read.
- Unless a swap is made as an override, it gives no lower seed a new bye and takes none from a highest seed.
- Neither a swap nor a reset moves a locked team. A swap is refused only for a lock or one of the rules on byes.
- A suggested swap removes its flag, flags no new pair, brings no flagged meeting earlier, moves no locked team and needs no override. The program checks each candidate for this before it offers it.
- The list of flags leaves out no pair that the rule for flags picks.

## What's only tested
- The round in which two teams meet, and all chances, against playing out every result of small tournaments.
- That the rule for flags picks the right pairs, and that every acceptable swap gets suggested.
- That the export's departures lead from standard seeding to the bracket, and who gained from each.
- Reading and seeding the standings, the order of the standard bracket, undo, saving, the screen and the keys, including that only `y` makes an override.
