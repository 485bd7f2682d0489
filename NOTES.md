# Notes

## Open questions
The spec leaves these open. Each has the answer that the program gives today.

- **Once a correction has made her lines standard, does a swap of her own end that?** No, only `R` does. So if she later swaps her way back to standard seeding, the next correction keeps those lines too.
- **What do group results look like?** A CSV table of standings. Teams are seeded by place in their group, then by points, then by rating, and then in the file's order.
- **What kind of ratings?** Elo: a lead of 400 wins a match ten times in eleven. Matches are independent, and one loss puts a team out.
- **How early is an early rematch?** In the first half of the rounds, rounded down, until the organizer changes that. The final is never early.
- **Who are the top seeds, and when are they crowded?** The top four, until she changes that. Seeds 1 and 2 belong in different halves, 1 to 4 in different quarters, and so on.
- **Who gained?** A team whose chances of reaching each round, and of the title, add up to more than before.

## Rules that must always hold
1. Every team appears exactly once.
2. Two byes never face each other.
3. Byes go to the highest seeds of today's standings, unless I override them.
4. A locked team doesn't move.
5. A suggested swap removes the flagged early meeting, and doesn't create another.
6. The round in which two teams can meet, and their chances, are those of the bracket that I see.
7. The export accounts for every departure from standard seeding, and says who gained from it.
8. One run never overwrites the draft of another that's still open.
9. Opening a draft never moves a locked team, or passes a lock or an override to another team.
10. A repair moves teams only among those of their own finishing place, moves no locked team, and changes nobody's bye.
11. A repair removes or delays a flagged meeting, creates none, and brings none earlier.
12. "The best possible" and "no repair exists" are said only when true.
13. A draw moves teams only among the lines of their own finishing place, and moves nobody from another place.
14. Every result that a draw can give is equally likely.
15. Making a correction and taking it back leaves every team on the line that it had.
16. Closing the terminal, or SIGTERM, never loses an edit that I've seen, if the draft can be written.

## Other rules
- The bracket is the smallest power of two that holds the teams, and needs at least two.
- Only branches of the same size can be swapped.
- Each swap that gives a lower seed a bye, or takes one from a highest seed, needs its own override. Giving a bye back needs none.
- A suggestion is one swap, and never changes who has a bye. Smaller swaps come first, then those between the closest seeds, then those between lower seeds. If no one swap will do, the program says so.
- A preview and the export count a flagged meeting that moves to an earlier round as created. One that moves later but is still flagged isn't counted as removed.
- A lock stops the organizer's own swaps and a reset too. Undo takes the lock off before it can move that team.
- Turning a match or a branch upside down changes nobody's opponents, so it isn't a departure.
- A departure gives a team a bye, or takes one away, only if the finished bracket does.
- A team is listed as gaining or losing only if one of its chances changes by 0.1 points, after rounding.
- Names of teams and groups are compared without regard to case. A team that's listed twice, or an unknown name in `played`, is refused with its line.
- In a group's name, no-break and zero-width spaces count as spaces, and the name is shown with single plain ones. A tab or a line break inside it is refused, as in any cell.
- In a file with semicolons between its cells, a number such as 1.910 is refused, since it may mean 1910.
- A draft has the places, the locks, the overrides, what to flag and whether a correction made her lines standard, but not the undo history. One that's damaged, or was made for other teams, is refused and left alone.
- If `--advance` is refused for a tie, or for leaving fewer than two teams, that refusal too says which one opens the draft.
- An export replaces the last one, and is refused if it would replace the standings, or take the name of a draft that this run or another has open.
- Keys that are typed while the screen says that it's working, even Ctrl-C, are taken in order afterwards. Closing the terminal or SIGTERM stops the work at once, and leaves the last export as it was.
- A run that can't reserve its draft, as when the draft's folder is missing, is refused with exit code 1.
- An override ends when a correction lets its team earn the bye. If a later one drops that team again, she's asked.
- The news of changed seeds lasts until the next key. Declining the question about byes exits with 0.
- If `R` has nothing to reset, it says so and doesn't offer `u`, which would undo an earlier edit.
- While a repair is proposed, the arrows scroll its moves. Only Enter makes it. Space, `s` and `f` drop it, and then do what they usually do.
- A draw says so when locks or byes limited it. If they leave no two teams of the place that could change lines, she's told that the selected team has nobody to draw lots with.
- `d` drops whatever is picked up, suggested or proposed even when nothing is drawn. Like `l`, it does nothing while she's being asked about a bye.

The owner has settled these:
- `R` resets at once, on any page, and then says that it did and that `u` brings her work back.
- A departure is one swap in a short list that leads from the standard bracket to hers. The list comes from the finished bracket, so it needn't be her own swaps, or the fewest. It can name a team that she didn't move, and turning a match upside down can change which teams it names.
- A draft with no `locked` key is read as having no locks.
- A flag's mark may touch the next cell on the page of meetings, as in `QF!R16`.
- With `--advance N`, standings in which a group would send more than N teams are refused, with the names of that group and those teams. Other ties are fine, as are all ties in standings with no groups.
- Standings in which only some rows have a group are refused with exit code 1, naming the first line and team with none, whether or not those rows advance.
- While a run has a draft open, saved or not, another run on it is refused before it takes the screen, with exit code 1. The draft is free again as soon as the first run ends, however it ends.
- A draft opens whenever its teams are the same, however their seeds have changed. Every team stays on its line, with its lock and its override, and the settings for flags stay. But a draft with every team on its standard line and no locks takes the new standard seeding, unless the next rule applies.
- If a correction makes her lines match standard seeding, they're still hers. Later corrections keep them too, until she presses `R`, which then counts as an edit.
- If a refused draft would open with another `--advance`, or with none, the refusal says which, and doesn't advise removing it. It says none if that works, and otherwise the smallest N.
- On opening, she's told how many teams changed seed, and as many as fit are named, with their old and new seeds. The draft is then saved with the new seeds, and undo doesn't go back past that.
- If keeping the lines leaves a bye with a team that has dropped out of the seeds that earn one, or leaves one that has risen into them without, those teams are named and she's asked first. `y` is her override, and `n`, Esc or `q` quits. Until she answers, nothing is edited, saved or exported.
- Keeping runs apart on one machine is enough.
- The best repair has the fewest flags in the first round, then in the second, and so on. Then it has the fewest teams on a different line, and then the smallest total gap in seed between each moved team and the team whose line it takes. Then, taking the lines in the order of the seeds now on them, it has the better seed on the first that differs.
- `a` finds the best repair for up to sixteen teams with at most four in each finishing place. From standard seeding, with no locks, tied places or `played`, it also finds the best for up to eight groups of two, and clears every flag, whenever that's possible, for up to eight groups of four. It says whether its answer is the best possible or only the best found.
- `a` answers within three seconds for up to 128 teams, and never searches without end. The same standings and draft always get the same answer.
- A repair is proposed only if it has fewer flags in the first round in which the numbers differ. Otherwise she's told that nothing is flagged, that no repair exists within finishing places, locks and byes, or only that none was found.
- A proposal shows every move, how many flags go, those that remain, and the changes in chances. Enter makes it as one edit, and Esc or any other edit drops it. Until then the draft, the export and the other pages have the bracket as it stands.
- Each departure names the flagged meetings that it removes, puts later, creates or brings earlier, with teams, rounds and kind, or says that it changes no flag. It's measured after those above it, under her present settings.
- The export and page 4 each take at most 5 seconds for up to 1,024 teams, and 30 for up to 2,048. Before any wait of over a second for either, the screen says that it's working.
- A proposed repair takes the place of the bracket's drawing.
- On the bracket's page, `d` deals the teams of the selected team's finishing place, in today's standings, at random among the lines that they hold now. A team may draw its own line, and flags play no part. Each press is a fresh draw, and a new run doesn't replay the last run's.
- A draw is made at once, as one edit, and `r` brings back that same draw. It says which place was drawn and how many teams moved.
- If the selection isn't one team, the team has nobody to draw lots with, or every team drew its own line, `d` says so and adds nothing to undo.
- A locked team stays out of a draw. It keeps its line, and the rest of its place is drawn, even if it's the one selected.
- A draw hands no bye to another team. Teams with byes draw only among themselves, as do those without, and an override stands.
- What README.md warns of under "What to watch for" stays as it is. So rule 8 holds only while nobody removes the open draft's lock.
