// Proposing a repair, and making or dropping it.
import ./samples { major_csv, teams_in_places }
import ./standings { seeded_teams }

// Returns the left panel's words, however its rows are wrapped.
fn repair_words(screen: Str) -> Text {
  screen.lines().filter_map(row => row.split_text("│").get(1)).join(" ").words().list().join(" ")
}

test "a repairs the whole example, as one edit" {
  expect screen_after(major(4), "a").contains("This repair is the best possible.")
  expect screen_after(major(4), "a").contains("It moves 8 teams, removes 12 flags and leaves 0.")
  expect layout_after(major(4), each("a\r", "aa\r", "a\rur"))
    == "1 16 8 11 4 14 5 10 2 15 6 9 3 13 7 12"
  expect screen_after(major(4), "a\ra").contains("Nothing is flagged.")
  expect layout_after(major(4), "a\rau") == layout_after(major(4), "")
}

test "the whole screen while a repair is proposed" {
  expect screen_after(major(2), "a").trim_end() == """
     1 Bracket  2 Chances  3 Meetings  4 Notes             e export  ? keys  q quit
    ╭ The best possible repair ───────────────────╮╭ Early meeting 1 of 2 ─────────╮
    │Void Runners (6) → line of Neon Tigers (7)   ││QF Iron Wolves v Neon Tigers, …│
    │Neon Tigers (7) → line of Void Runners (6)   ││QF Solar Flare v Void Runners,…│
    │No flag would remain.                        ││Rematches before SF; top 4     │
    │                                             │╰───────────────────────────────╯
    │                                             │╭ If you repair ────────────────╮
    │                                             ││A repair that moves 2 teams    │
    │                                             ││Removes 2 early meetings       │
    │                                             ││Team        Reach Chance Change│
    │                                             ││Iron Wolves    SF  71.5%  +15.8│
    │                                             ││Neon Tigers    SF  55.7%  +11.5│
    │                                             ││Lunar Foxes Title   4.6%   -0.1│
    │                                             ││Polar Bytes Title   6.2%   -0.1│
    │                                             ││Red Kraken  Title  10.7%   -0.2│
    │                                             ││Night Owls  Title  31.5%   -0.4│
    │                                             ││Void Runne…    SF  28.5%  -10.2│
    │                                             ││Solar Flare    SF  44.3%  -17.0│
    │                                             ││                               │
    ╰─────────────────────────────────────────────╯╰───────────────────────────────╯
     This repair is the best possible.
     It moves 2 teams, removes 2 flags and leaves 0.

     Enter make this repair  ↑↓ scroll  Esc leave it
    """
}

test "until Enter, the draft and the other pages have the bracket as it stands" {
  page = each("2", "2c", "3", "4", "\t")
  expect screen_after(major(2), "a" + page) == screen_after(major(2), page)
  expect layout_after(major(2), "a" + page + "\r") == "1 8 4 5 2 7 3 6"
  expect layout_after(major(2), "a" + page + "1\r") == "1 8 4 5 2 6 3 7"
}

test "Esc or any other edit drops a repair, and Space doesn't make it" {
  keys = "a" + each(escape, "l", "+", "-", "t", "u", "r", "R", "f", " ")
  expect not screen_after(major(2), keys).contains("This repair")
  expect layout_after(major(2), keys + "\r") == "1 8 4 5 2 7 3 6"
}

test "a repair follows the settings for flags" {
  expect screen_after(major(2), "a+a").contains("removes 4 flags")
  expect layout_after(major(2), "a+a\r") == "1 7 4 6 2 8 3 5"
}

test "a repair works around locks, and names the flag that remains" {
  locks = down.repeat(6) + "l" + down + "l"
  screen = screen_after(major(3), locks + "a")
  expect screen.contains("It moves 6 teams, removes 7 flags and leaves 1.")
  expect repair_words(screen)
    .contains("Remains: Red Kraken v Pixel Storm in the round of 16 (rematch)")
  expect layout_after(major(3), locks + "a\r") == "1 - 7 9 3 - 5 12 2 - 8 11 4 - 6 10"
  expect screen_after(major(3), locks + "a\ra").contains("No repair exists")
  expect layout_after(major(3), locks + "a\rau") == layout_after(major(3), "")
}

test "a repair leaves an override standing" {
  keys = down.repeat(4) + " " + up + up + " ya"
  expect repair_words(screen_after(major(3), keys))
    .contains("Remains: Night Owls v Polar Bytes in the quarterfinals (top seeds)")
  expect layout_after(major(3), keys + "\r") == "1 - 4 10 8 - 5 11 2 - 6 9 3 - 7 12"
  expect app_after(major(3), keys + "\r").bracket().granted_byes == [7]
}

test "no repair exists if each team has its own place, but s still suggests a swap" {
  var teams = seeded_teams(major_csv.utf8_lossy())
  for seed, edit team in teams { team.finishing_place = seed + 1 }
  screen = screen_after(app_for(teams), "a")
  expect screen.contains("1 of 12") and screen.contains("No repair exists within finishing places")
  expect screen_after(app_for(teams), "as").contains("Suggestion 1 of")
}

test "eight groups of four lose all 48 flags, and every move can be read on a small screen" {
  set_time_limit(120s)
  (proposing, screen) = press(app_for(teams_in_places("ABCDEFGH ".repeat(4))), "+a")
  expect screen.contains("removes 48 flags and leaves 0.")
  expect screen.contains("only the best found") and not screen.contains("best possible")

  words = repair_words(screen + screen_after(proposing, down.repeat(16)))
  repaired = app_after(proposing, end_key + "\r")
  expect repaired.editor.flags.is_empty() and words.contains("No flag would remain.")

  var moves = 0
  for holder, line in proposing.bracket().lines() {
    team = repaired.bracket().slots[line] else panic("there are no byes")
    move = "{seeded_name(repaired.teams(), team)} → line of {seeded_name(repaired.teams(), holder)}"
    expect words.contains(move) == (team != holder)
    if team != holder { moves += 1 }
  }

  expect moves == 24
}

test "a long list of remaining flags scrolls to its end" {
  set_time_limit(120s)
  proposing = app_after(app_for(teams_in_places("ABCDEFGH ".repeat(4))), "++a")
  words = repair_words(
    List.filled_by(4, page => screen_after(proposing, down.repeat(16 * page))).join("\n")
  )
  remaining = app_after(proposing, "\r").editor.flags
  expect remaining.size == 16 and words.contains("16 flags would remain.")
  for flag in remaining {
    expect words.contains("Remains: {wording.flag_note(proposing.teams(), flag, 5)}")
  }
}

test "a search that gives up says only that it found none" {
  set_time_limit(120s)
  screen = screen_after(app_for(teams_in_places("ABCDEFGH ".repeat(4))), "++a\ra")
  expect screen.contains("No repair was found") and not screen.contains("exists")
}
