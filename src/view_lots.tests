// Drawing lots on the bracket's page.
import ./app { App }
import ./report
import ./samples { layout, teams_in_places }
import ./standings { seeded_teams }
import ./view {
  app_after, app_for, down, in_three_groups, layout_after, major, press, right, screen_after, up,
}

// Draws from the same start each time, and counts how often each order comes up.
fn tally_draws(start: App, draw_count: Size) -> Map<Text, Int> {
  var counts = Map<Text, Int>()
  for _ in 0..draw_count {
    var state = copy start
    state.draw_lots()
    counts.increment(layout(state.bracket()))
  }

  counts
}

// Presses d until the bracket changes.
fn draw_until_moved(start: App) -> (App, Text) {
  for _ in 0..100 {
    (state, screen) = press(start, "d")
    if layout(state.bracket()) != layout(start.bracket()) { return (state, screen) }
  }

  panic("nobody ever moved")
}

// Writes an x for each of these seeds, which are counted from 1.
fn masked(order: Str, seeds: [Int]) -> Text {
  order.words()
    .map(word => Text(if seeds.any(seed => "{seed}" == word) { "x" } else { word }))
    .join(" ")
}

test "the runners-up are drawn against the winners, and each order comes up about as often" {
  counts = tally_draws(app_after(major(2), down), 2400)
  expect counts.size == 24
  for order, count in counts {
    expect masked(order, [5, 6, 7, 8]) == "1 x 4 x 2 x 3 x" and 50 <= count <= 150
  }
}

test "two runners-up are exchanged about half the time, and otherwise there's nothing to undo" {
  start = app_after(app_for(teams_in_places("AB AB")), down)
  var exchanges = 0
  for _ in 0..200 {
    (drawn, screen) = press(start, "d")
    if layout(drawn.bracket()) == "1 3 2 4" {
      exchanges += 1
      expect screen.contains("place 2, and 2 teams moved.")
    } else {
      expect layout(drawn.bracket()) == "1 4 2 3"
        and screen.contains("Every team drew its own line")
      expect screen_after(drawn, "u").contains("There's nothing to undo.")
    }
  }

  expect 60 <= exchanges <= 140
}

test "a draw says what it did, and is one edit, which redo brings back" {
  start = app_after(major(4), down.repeat(7))
  expect start.teams()[start.team_at_cursor() else panic("there are no byes")].name == "Pixel Storm"
  (drawn, screen) = draw_until_moved(start)
  expect masked(layout(drawn.bracket()), [9, 10, 11, 12]) == "1 16 8 x 4 13 5 x 2 15 7 x 3 14 6 x"

  moved =
    [8, 9, 10, 11].count(team => drawn.bracket().line_of(team) != start.bracket().line_of(team))
  expect screen.lines().has(" Drew lots for place 3, and {moved} teams moved.")
  expect screen.contains("Last change") and screen.contains("A draw for place 3 that moved")
  expect screen.contains("Reach Chance Change")
  expect layout_after(drawn, "u") == layout(start.bracket())
  expect screen_after(drawn, "uu").contains("There's nothing to undo.")
  expect layout_after(drawn, "ur") == layout(drawn.bracket())
}

test "a draw takes no notice of flags, and is exported like any other bracket" {
  // These answers have seed 8 trade lines with seed 5.
  for answer in [0, 1, 2, 0] { Random.below.answer_next(answer) }
  (drawn, screen) = press(major(2), down + "d")
  expect layout(drawn.bracket()) == "1 5 4 8 2 7 3 6"
    and screen.contains("Creates 2 early meetings")
  expect drawn.editor.flags.map(flag => (flag.round, flag.is_rematch)) == List.filled(4, (1, true))

  text = report.export_text(drawn.teams(), drawn.editor.draft.policy, drawn.bracket())
  expect text.count("↔") == 1 and text.contains("""
    1. Lunar Foxes (8) ↔ Red Kraken (5)
       Creates: Night Owls v Red Kraken in the quarterfinals (rematch)
       Creates: Polar Bytes v Lunar Foxes in the quarterfinals (rematch)
    """)
}

test "a draw uses the lines that the teams hold now" {
  start = app_after(major(2), "{down} {down} {down}")
  expect layout(start.bracket()) == "1 4 8 5 2 7 3 6" and start.team_at_cursor() == 4
  counts = tally_draws(start, 600)
  expect counts.size == 24
  for order, _ in counts { expect masked(order, [5, 6, 7, 8]) == "1 4 x x 2 x 3 x" }
}

test "teams with no group draw with those that they tied with, if any" {
  var standings_text = "team,group,place,rating\n"
  for seed, finishing_place in [1, 2, 3, 3, 3, 6, 6, 8] {
    standings_text.add("T{seed + 1},,{finishing_place},{1800 - 10 * seed}\n")
  }

  start = app_for(seeded_teams(standings_text))
  counts = tally_draws(app_after(start, down + down), 200)
  expect counts.size == 6
  for order, _ in counts { expect masked(order, [3, 4, 5]) == "1 8 x x 2 7 x 6" }

  expect screen_after(start, "d").contains("T1 (1) has nobody to draw lots with.")
  expect screen_after(start, "du").contains("There's nothing to undo.")
}

test "a locked team stays out of the draw, even if it's the one selected" {
  start = app_after(major(2), down + "l" + each("", down + down))
  counts = tally_draws(start, 200)
  expect counts.size == 6
  for order, _ in counts { expect masked(order, [5, 6, 7]) == "1 8 4 x 2 x 3 x" }
  expect draw_until_moved(start).1.contains("moved. Locked teams stay out of the draw.")
}

test "a draw changes nobody's bye, whether it was earned or an override" {
  // Lunar Foxes (8) is given the bye of Polar Bytes (4).
  overridden = app_after(major(3), down.repeat(4) + " " + up + up + " y")
  expect layout(overridden.bracket()) == "1 - 4 9 8 - 5 12 2 - 7 10 3 - 6 11"
  for (keys, seeds) in [("", [1, 2, 3]), (down + down, [5, 6, 7])] {
    start = app_after(overridden, keys)
    counts = tally_draws(start, 200)
    expect counts.size == 6
    for order, _ in counts {
      expect masked(order, seeds) == masked(layout(start.bracket()), seeds)
    }

    expect draw_until_moved(start).1.contains("moved. Teams with byes draw only among")
  }
}

test "if a lock or a bye leaves nobody to draw with, it says so" {
  (finishing_places, keys, reason) =
    each(("AB AB", "ld", "Locked teams"), ("AB A", "d", "Teams with byes"))
  screen = screen_after(app_for(teams_in_places(finishing_places)), keys)
  expect screen.contains("A1 (1) has nobody to draw lots with. {reason}")
}

test "d asks for one team, if a match or a bye is selected" {
  (advance, keys) = each((2, right), (2, right + "a"), (3, right), (3, down))
  (refused, screen) = press(major(advance), keys + "d")
  expect screen.contains("Select one team") and refused.mode is :browsing
  expect screen_after(refused, "u").contains("There's nothing to undo.")
}

test "a draw that moves nobody leaves what there was to redo" {
  for answer in 0..4 { Random.below.answer_next(answer) }
  expect layout_after(major(2), "a\rudr") == "1 8 4 5 2 6 3 7"
}

test "d drops whatever is picked up, suggested or proposed, even if nobody moves" {
  if each(false, true) {
    for answer in 0..4 { Random.below.answer_next(answer) }
  }

  drawn = app_after(major(2), down + each("a", "s", " " + down + down) + "d")
  expect drawn.mode is :browsing and drawn.preview is none
  picking = app_after(drawn, "\r")
  expect picking.mode is :holding(_) and layout(picking.bracket()) == layout(drawn.bracket())
}

test "d does nothing on the other pages, or while she's asked about a bye" {
  _ = press(in_three_groups(6), each("2", "3", "4", "?", " " + down + down + " ") + "d")
  expect Random.below never called
}
