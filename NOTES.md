# Notes

No question about the spec is open.

## Rules that must always hold
1. Every team appears exactly once.
2. Two byes never face each other.
3. Byes go to the highest seeds of today's standings, unless the organizer overrides them.
4. Nothing moves a locked team: not a swap, a suggestion, a repair, a draw, a reset, undo, redo or a correction.
5. A suggested swap removes the flagged early meeting, and doesn't create another.
6. The round in which two teams can meet, and their chances, are those of the bracket that she sees.
7. The export accounts for every departure from standard seeding, and says who gained from it.
8. One run never overwrites the draft of another that's still open on the same machine, so long as nobody removes that draft's lock.
9. A correction never passes a lock or an override to another team, and taking it back leaves every team on the line that it had.
10. A repair moves teams only among those of their own finishing place, and changes nobody's bye. It removes or delays a flagged meeting, creates none, and brings none earlier. "The best possible" and "no repair exists" are said only when true.
11. A draw moves teams only among the lines of their own finishing place, moves nobody from another place, and changes nobody's bye. Every result that it can give is equally likely.
12. Closing the terminal, or SIGTERM, never loses an edit that she has seen, if the draft can be written.

## Other rules
These are the ones that neither SPEC.md nor README.md gives.

### The standings
- Teams that tie on place, points and rating are seeded in the file's order.
- Names of teams and groups are compared without regard to case. A team that's listed twice, or an unknown name in `played`, is refused, with its line in the file.
- In a group's name, no-break and zero-width spaces count as spaces, and the name is shown with single plain ones. A tab or a line break inside it is refused, as in any cell.
- If only some rows have a group, the refusal names the first line and team with none.
- If a tie would have a group send too many teams, the refusal names that group and those teams. Standings with no groups may have any ties.
- A run exits with 1, before it takes the screen, if its standings or its draft are refused. That includes a draft that it can't reserve, as when another run has it open, saved or not, or its folder is missing.

### The bracket, its flags and its chances
- The bracket is the smallest power of two that holds the teams, and needs at least two.
- A rematch is early in the first half of the rounds, rounded down, until she changes that. The final is never early.
- The top seeds are the top four, until she changes that. Seeds 1 and 2 belong in different halves, 1 to 4 in different quarters, and so on.
- The chances take matches to be independent, and one loss puts a team out.
- A flag's mark may touch the next cell on the page of meetings, as in `QF!R16`.

### Edits
- Only branches of the same size can be swapped.
- Each swap that gives a lower seed a bye, or takes one from a highest seed, needs its own override. Giving a bye back needs none.
- Locking a team is an edit, so undo takes the lock off before it can move that team.
- A preview and the export count a flagged meeting that moves to an earlier round as created. One that moves later but is still flagged isn't counted as removed.
- A suggestion is one swap. Smaller swaps come first, then those between the closest seeds, then those between lower seeds. If no one swap will do, the program says so.
- `R` resets at once, on any page, and then says that it did and that `u` brings her work back. If it has nothing to reset, it says so and doesn't offer `u`, which would undo an earlier edit.

### Repairs
- A proposal takes the place of the bracket's drawing. It shows every move, how many flags go, those that remain, and the changes in chances. Until Enter makes it, as one edit, the draft, the export and the other pages have the bracket as it stands.
- Any other edit drops a proposal. So do Space, `s` and `f`, which then do what they usually do.
- If there's no flag to repair, she's told that nothing is flagged.

### Draws
- `d` works only on the bracket's page, and goes by the finishing places in today's standings. Like `l`, it does nothing while she's being asked about a bye.
- A draw is made at once, and says which place was drawn and how many teams moved. If the selected team is locked, the rest of its place is still drawn.
- If the selection isn't one team, no two teams of the place could change lines, or every team drew its own line, `d` says so and adds nothing to undo. Even then, it drops whatever is picked up, suggested or proposed.

### Drafts
- A draft has the lines, the locks, the overrides, what to flag and whether a correction made her lines standard, but not the undo history. One with no `locked` key has no locks.
- A draft that's damaged, or was made for other teams, is refused and left alone.
- If a refused draft would open with another `--advance`, or with none, the refusal says which, and doesn't advise removing it. It says none if that works, and otherwise the smallest N. So does the refusal of an `--advance` for a tie, or for leaving fewer than two teams.
- A draft is free again as soon as its run ends, however it ends.

### Corrections
- On opening, she's told how many teams changed seed, and as many as fit are named, with their old and new seeds. That lasts until the next key. The draft is saved with the new seeds, and undo doesn't go back past that.
- If keeping the lines leaves a bye with a team that has dropped out of the seeds that earn one, or leaves one that has risen into them without, the question names those teams. `y` is her override, and `n`, Esc or `q` quits with exit code 0. Nothing can be edited until she answers.
- An override ends when a correction lets its team earn the bye. If a later one drops that team again, she's asked.
- Only `R` gives up lines that a correction has made standard, and it then counts as an edit. Her own swaps don't, so if she swaps her way back to standard seeding, the next correction keeps those lines too.

### The export
- A departure can name a team that she didn't move. Turning a match or a branch upside down isn't one, though it can change which teams are named.
- A departure gives a team a bye, or takes one away, only if the finished bracket does.
- Each departure names the flagged meetings that it removes, puts later, creates or brings earlier, with teams, rounds and kind, or says that it changes no flag. It's measured after those above it, under her present settings.
- A team has gained if its chances of reaching each round, and of the title, add up to more than before. It's listed as gaining or losing only if one of its chances changes by 0.1 points, after rounding.
- The screen says that it's working before any wait of over a second for the export or page 4. Even Ctrl-C then waits its turn, but closing the terminal or SIGTERM stops the work at once, and leaves the last export as it was.
