// A Session runs the view with no terminal.
import ./editor { Draft, Editor }
import ./samples { teams_in_groups }

const up = "\x1b[A"
const down = "\x1b[B"
const right = "\x1b[C"
const escape = "\x1b"
const end_key = "\x1b[F"

// The teams are in three groups. With eight, the bracket is 1 8 4 5 2 7 3 6, and 3 has played 6.
fn new_app(team_count: Size) -> App {
  App { editor: Editor(teams_in_groups(team_count, 3), Draft.standard(team_count)) }
}

fn render(edit session: ui.Session, edit state: App) -> Frame {
  session.render((edit provider) => with ui.View = edit provider { show(edit state) })
}

fn after_keys(team_count: Size, keys: Str) -> (App, Frame) {
  var state = new_app(team_count), session = ui.Session.new((80, 24))
  session.send_keys(keys, uses_alt: false)
  frame = render(edit session, edit state)
  (state, frame)
}

fn screen_after(team_count: Size, keys: Str) -> Text { after_keys(team_count, keys).1.text() }

test "sixteen teams fit on a small screen, with the chances of the one at the cursor" {
  screen = screen_after(16, down)
  for seed in 1..=16 { expect screen.contains("{seed} T{seed} ") }
  expect screen.contains("T16 (16), rated 1250: QF 1.3%")
}

test "a larger bracket scrolls to the cursor, which stops at the ends" {
  expect screen_after(64, up).contains("> 1 T1 ")
  expect screen_after(64, end_key + down).contains(">43 T43 ")
}

test "the tree narrows, so that a small screen still shows the final" {
  expect screen_after(each(32, 64, 200), "").lines()[2].contains(" F ")
}

test "the selection widens to a branch, and moves by branches" {
  expect screen_after(8, right + down).contains("Selected: [T4 (4), T5 (5)]")
  expect screen_after(6, down).contains("Selected: the bye of T1 (1)")
}

// Lists the seeds from the top, with a dash for a bye.
fn layout_after(team_count: Size, keys: Str) -> Text {
  (state, _) = after_keys(team_count, keys)
  state.bracket().slots.map(slot => slot.map(team => "{team + 1}") else "-").join(" ")
}

test "holding a team shows where it meets another, and what a swap would do" {
  keys = down + " " + down.repeat(6)
  screen = screen_after(8, keys)
  expect screen.contains("T8 (8) and T6 (6) can first meet in the final.")
  expect screen.contains("If you swap") and screen.contains("Removes T3 v T6")

  // T1's lead in its first match would fall from 350 to 250.
  expect screen.contains("SF  80.8%   -7.4")

  expect layout_after(8, keys + escape + " ") == "1 8 4 5 2 7 3 6"
  expect layout_after(8, keys + " ") == "1 6 4 5 2 7 3 8"
  expect screen_after(8, keys + " ").contains("SF  80.8%   -7.4")
}

test "branches are swapped whole, and that can be undone and redone" {
  keys = right + down + " " + end_key + "\r"
  expect layout_after(8, keys) == "1 8 3 6 2 7 4 5"
  expect layout_after(8, keys + each("u", "R")) == "1 8 4 5 2 7 3 6"
  expect layout_after(8, keys + "ur") == "1 8 3 6 2 7 4 5"
}

test "a refused swap says why" {
  expect screen_after(8, "l " + down + down + " ").contains("T1 (1) is locked.")
  expect screen_after(6, " " + down.repeat(5) + " ").contains("Two byes can't face each other.")
}

test "only y gives a bye to a lower seed" {
  keys = " " + down + down + " "
  expect screen_after(6, keys).contains("T4 (4) isn't seeded high enough for a bye")
  expect layout_after(6, keys + each(" ", "\r", "ny", escape + "y")) == "1 - 4 5 2 - 3 6"
  expect layout_after(6, keys + "y") == "4 - 1 5 2 - 3 6"
}

test "a suggestion is only proposed, until Enter makes it" {
  expect screen_after(8, "").contains("QF T3 v T6, rematch")
  expect screen_after(8, "s").contains("T6 (6) ↔ T7 (7)")
  expect screen_after(8, "ss").contains("T6 (6) ↔ T5 (5)")
  expect layout_after(8, "s") == "1 8 4 5 2 7 3 6"
  expect layout_after(8, "s\r") == "1 8 4 5 2 6 3 7"
  expect screen_after(8, "s\r").contains("No early meetings")
}

test "a lock or a new policy withdraws the suggestion that's showing" {
  expect layout_after(8, "s{each("l", "+", "t")}\r") == "1 8 4 5 2 7 3 6"
  expect layout_after(8, "sls\r") == "1 8 4 6 2 7 3 5"
}

test "it says so if no swap will do" {
  expect screen_after(8, end_key + "l" + up + "ls").contains("No one swap removes T3 v T6")
}

test "the organizer chooses how early is early, and which flag to work on" {
  expect screen_after(8, "--").contains("No early meetings")
  expect screen_after(8, "+++f").contains("Early meeting 2 of 3")
  expect screen_after(8, "+F").contains("T5 v T8 in the semifinals (rematch)")
}

test "the page of chances compares with a proposed swap, standard seeding or the last edit" {
  holding = down + " " + end_key
  expect screen_after(8, "2").contains("1 T1   88.2% · ")
  expect screen_after(8, holding + "2").contains("1 T1   80.8% -7.4 ")
  expect screen_after(8, holding + " l\t").contains("1 T1   80.8% -7.4 ")
  expect screen_after(8, holding + " u2c").contains("1 T1   88.2% +7.4 ")
}

test "the page of meetings has every pair" {
  screen = screen_after(8, "3" + down + down + right.repeat(4))
  expect screen.contains("3 T3   F  SF   ·   F   F  QF! SF   F")
  expect screen.contains("T3 (3) and T6 (6) can first meet in the quarterfinals.")
}

test "the notes follow the bracket, even while they're open" {
  expect screen_after(8, "s\r4").contains("1. T7 (7) ↔ T6 (6)")
  expect screen_after(8, "s\r4u").contains("None. Every team")
  expect after_keys(8, "4\t").0.page == :bracket
}

test "the list of keys takes the keys while it's open" {
  expect screen_after(8, "?").contains("Undo and redo")
  expect layout_after(8, "?s\r") == "1 8 4 5 2 7 3 6"
  expect layout_after(8, "??s\r") == "1 8 4 5 2 6 3 7"
}

test "no keys, on a screen of any size, move a locked team or give away a bye unasked" (
  team_count: samples.TeamCount,
  columns: u8,
  rows: u8,
  choices: [u8; 40],
) {
  keys = [up, down, down, right, "\x1b[D", end_key, escape, " ", " ", "\r", "\t"].map(
    key => Text(key)
  ) + "11lsfFyn+-tcurR?".chars.map(key => "{key}")
  var state = new_app(team_count), session = ui.Session.new((Int(columns) / 2, Int(rows) / 6))
  for index, choice in choices {
    // Generated numbers lean toward 0, so the index spreads them over the keys.
    key = keys[(Int(choice) + 7 * index) % keys.size]
    before = copy state.bracket()
    session.send_keys(key)
    _ = render(edit session, edit state)

    after = state.bracket()
    expect before.locked.all(team => after.places[team] == before.places[team])
    if key is not "y" | "u" | "r" { expect after.granted_byes.all(team => before.has_bye(team)) }
    expect state.editor.chances == chances.Chances(state.teams(), after.slots)
    expect state.editor.flags == flags.all_flags(state.teams(), state.editor.draft.policy, after)
  }
}
