// Opening a draft after the standings have been corrected.
import ./bracket { Bracket }
import ./draft { Draft }
import ./editor { Editor }
import ./main {
  arrange_major, file_text, go_to, new_winner_of_d, row_of_line, run_with_keys, saved_order,
  screen_after, use_major,
}
import ./samples { TeamCount, four_teams, shuffled_bracket, some_policy, teams_in_groups }
import ./storage { Files }

with main

// These exchange the seeds of Neon Tigers and Void Runners.
const wrong_points = [
  ("Red Kraken,A,2,6", "Red Kraken,A,2,7"),
  ("Neon Tigers,B,2,5", "Neon Tigers,B,2,6"),
]

// Repairs the example, and then enters the points that make the repair look like standard seeding.
fn repair_and_miscorrect() {
  use_major(advance: 2)
  expect run_with_keys("a\r") == 0 and saved_order(2) == [1, 8, 4, 5, 2, 6, 3, 7]
  use_major(advance: 2, wrong_points)
}

// A bracket of eight has a blank row between its lines, which are counted from 1.
fn shows_on_line(screen: Str, line: Size, name: Str) -> Bool {
  row_of_line(screen, 2 * (line - 1)).cut('%').0.contains(name)
}

// Lists the name on each line, and whether that team is locked.
fn named_lines(editing: Editor) -> List<(Text, Bool)?> {
  drawn = editing.draft.bracket
  drawn.slots.map(
    slot => slot.map(team => (Text(editing.teams[team].name), drawn.locked.has(team)))
  )
}

test "a draft survives new ratings and new seeds" {
  expect run_with_keys("s\r") == 0
  (was, now) = each(("1800", "1850"), ("1800", "1950"), ("1600", "1750"))
  Fs.files["cup.csv"] = four_teams.replace(was, now).into_bytes()
  expect run_with_keys("") == 0
}

test "a draft survives a change to a name's capitals" {
  expect run_with_keys("s\r") == 0
  Fs.files["cup.csv"] = four_teams.replace("Wolves", "WOLVES").into_bytes()
  expect run_with_keys("e") == 0
  expect file_text("cup.bracket.txt").contains("1. WOLVES (4) ↔ Bears (3)")
}

test "a corrected rating keeps the bracket, and the new seeds are told once" {
  arrange_major()
  use_major(advance: 3, [("1605", "1665")])
  screen = screen_after("")
  expect screen.contains("2 teams changed seed: Glass Cannon from 10 to 9, Rush Hour from 9 to 10.")
  expect row_of_line(screen, 6).contains("Red Kraken")
    and row_of_line(screen, 7).contains(" 9 Glass Cannon #")
  expect row_of_line(screen, 2).contains("Lunar Foxes")
    and row_of_line(screen, 3).contains("10 Rush Hour")
  expect screen.count("#") == 1

  expect not screen_after("").contains("changed seed")
  expect screen_after(go_to(7)).contains("Glass Cannon (9), rated 1665: QF 32.1%")
}

test "any draft outlasts any new order of its teams, and a wrong bye needs a y" (
  team_count: TeamCount,
  swaps: List<(u8, u8)>,
  locks: List<u8>,
  settings: (u8, u8),
  ratings: [u8; 16],
) {
  var drawn = shuffled_bracket(team_count, swaps)
  for lock in locks { drawn.toggle_lock(Int(lock) % team_count) }
  policy = some_policy(drawn, settings)
  before = Editor(teams_in_groups(team_count, 1), Draft { bracket: drawn, policy })
  files = Files { standings: "cup.csv", draft: "cup.draft.json", export: "cup.bracket.txt" }
  files.write_draft(before)
  saved = file_text("cup.draft.json")

  rows = List.filled_by(team_count, team => "T{team + 1},,1,{ratings[team]}\n").join("")
  Fs.files["cup.csv"] = concat(["team,group,place,rating\n", rows])
  order = List.filled_by(team_count, team => team).sorted_by(team => -Int(ratings[team]))
  is_untouched = drawn.slots == Bracket.standard(team_count).slots and drawn.locked.is_empty()
  asks = not is_untouched and order.any(team => {
    earns_bye = order[..drawn.bye_count()].has(team)
    earns_bye != (team < drawn.bye_count()) and earns_bye != drawn.has_bye(team)
  })

  expect run_with_keys("en") == 0 and Fs.files.has("cup.bracket.txt") != asks
  expect (file_text("cup.draft.json") == saved) == (asks or order.is_sorted())
  if asks {
    Stdin.after(100ms, "y")  // The q of the last run is still to come.
    expect main.main() == 0 and file_text("cup.draft.json") != saved
  }

  opened = files.open(none)
  after = opened.editor
  expect after.teams.map(team => team.name) == order.map(team => before.teams[team].name)
  expect after.draft.policy == policy
  if is_untouched {
    expect after.draft.bracket == Bracket.standard(team_count)
  } else {
    expect named_lines(after) == named_lines(before)
  }
}

test "a draw goes by the places in today's standings" {
  use_major(advance: 2)
  expect run_with_keys("a\r") == 0
  use_major(advance: 2, new_winner_of_d)
  expect saved_order(2) == [1, 4, 8, 5, 2, 6, 3, 7]

  // Polar Bytes is now a runner-up, and Lunar Foxes a winner.
  for _ in 0..4 { Random.below.answer_next(0) }
  expect screen_after("{go_to(2)}d").contains("Drew lots for place 2, and 4 teams moved.")
  expect saved_order(2) == [1, 4, 5, 6, 2, 7, 3, 8]
}

test "a correction that changes who earns a bye asks first, and nothing is written without a y" {
  arrange_major()
  saved = file_text("major.draft.json")
  use_major(advance: 3, new_winner_of_d)
  screen = screen_after("eR")
  expect screen.contains("Polar Bytes (8) keeps a bye that it no longer earns.")
  expect screen.contains("Lunar Foxes (4) now earns a bye, but doesn't get one.")

  (keys, exit_code) = each(("eRn", 0), ("nye", 0), ("\x1b", 0), ("\x03", 130))
  Stdin.after(1s, keys)
  expect main.main() == exit_code
  expect file_text("major.draft.json") == saved and not Fs.files.has("major.bracket.txt")
}

test "y keeps the bracket as an override, which she can give back" {
  arrange_major()
  use_major(advance: 3, new_winner_of_d)
  expect run_with_keys("ye") == 0
  text = file_text("major.bracket.txt")
  expect text.contains("Given by the organizer's override: Polar Bytes (8)")
  expect text.contains("Lost to that override: Lunar Foxes (4)") and text.count("↔") == 2

  screen = screen_after("{go_to(2)} {go_to(4)} ")
  expect row_of_line(screen, 4).contains("Lunar Foxes") and row_of_line(screen, 5).contains("bye")
}

test "a draft that places nobody takes the new standard seeding, and keeps its settings" {
  use_major(advance: 3)
  expect run_with_keys("-") == 0
  use_major(advance: 3, new_winner_of_d)
  screen = screen_after("e")
  expect row_of_line(screen, 2).contains("Polar Bytes")
    and row_of_line(screen, 3).contains("Rush Hour")
  expect row_of_line(screen, 4).contains("Lunar Foxes") and row_of_line(screen, 5).contains("bye")
  expect file_text("major.bracket.txt").contains("None. Every team")
  expect file_text("major.bracket.txt").contains("rematches before the quarterfinals")
}

test "a draft that only has settings follows standard seeding through a correction and back" {
  use_major(advance: 2)
  expect run_with_keys("t") == 0
  use_major(advance: 2, wrong_points)
  expect run_with_keys("") == 0 and saved_order(2) == [1, 8, 4, 5, 2, 7, 3, 6]
  use_major(advance: 2)
  expect run_with_keys("") == 0 and saved_order(2) == [1, 8, 4, 5, 2, 7, 3, 6]
}

test "a repair outlasts a correction that's taken back, unless R is pressed and not undone" {
  repair_and_miscorrect()
  screen = screen_after(each("", "t", "Ru"))
  expect saved_order(2) == [1, 8, 4, 5, 2, 7, 3, 6]
  expect shows_on_line(screen, 6, "Void Runners") and shows_on_line(screen, 8, "Neon Tigers")

  use_major(advance: 2)
  restored = screen_after("")
  expect saved_order(2) == [1, 8, 4, 5, 2, 6, 3, 7]
  expect shows_on_line(restored, 6, "Void Runners") and restored.contains("No early meetings")
}

test "her own swaps don't give up lines that a correction has made standard" {
  repair_and_miscorrect()
  swap = "{go_to(1)} {go_to(3)} "
  screen = screen_after(swap)
  expect shows_on_line(screen, 2, "Red Kraken") and saved_order(2) == [1, 5, 4, 8, 2, 7, 3, 6]
  expect run_with_keys(swap) == 0 and saved_order(2) == [1, 8, 4, 5, 2, 7, 3, 6]

  use_major(advance: 2)
  expect run_with_keys("") == 0 and saved_order(2) == [1, 8, 4, 5, 2, 6, 3, 7]
}

test "R gives up lines that a correction has made standard, and is an edit" {
  repair_and_miscorrect()
  expect screen_after("R").contains("Press u to undo")
  expect saved_order(2) == [1, 8, 4, 5, 2, 7, 3, 6]
  expect screen_after("R").contains("already has standard seeding")

  use_major(advance: 2)
  expect shows_on_line(screen_after("e"), 6, "Neon Tigers")
  expect saved_order(2) == [1, 8, 4, 5, 2, 7, 3, 6]
  expect file_text("major.bracket.txt").count("(rematch)") == 2
}

test "a draft that doesn't say whether its lines are kept opens as one whose lines aren't" {
  Fs.files["cup.draft.json"] = concat([
    `{"seeding":["Foxes","Owls","Bears","Wolves"],"draft":{"bracket":{"slots":[0,3,1,2],`,
    `"places":[0,2,3,1],"locked":[],"granted_byes":[]},"policy":{"early_rounds":1,"top_seeds":2}}}`,
  ])
  expect run_with_keys("e") == 0 and file_text("cup.bracket.txt").contains("None. Every team")
}
