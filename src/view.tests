// The helpers for all of the view's tests, and the tests of what spans its pages. The rest are in
// view_*.tests, by subject.
import ./draft { Draft }
import ./editor { Editor }
import ./repair { find_repair }
import ./report
import ./samples { TeamCount, layout, major_csv, teams_in_groups }
import ./standings { Team, seeded_teams }
import ./suggestions { suggestions }

pub const up = "\x1b[A"
pub const down = "\x1b[B"
pub const left = "\x1b[D"
pub const right = "\x1b[C"
pub const escape = "\x1b"
pub const home_key = "\x1b[H"
pub const end_key = "\x1b[F"
pub const page_up = "\x1b[5~"
pub const page_down = "\x1b[6~"

// An app on a screen, with no terminal.
type Window { app: App, session: ui.Session }

fn Window.new(take app: App, size: (Int, Int) = (80, 24)) -> Window {
  Window { app, session: ui.Session.new(size) }
}

// Types the keys, and returns the screen that they leave.
fn Window.press(edit self, keys: Str) -> Text {
  @session.send_keys(keys, uses_alt: false)
  @session.render((edit provider) => with ui.View = edit provider { _ = show(edit @app) }).text()
}

// Types the keys into a new window, and returns the app and the screen that they leave.
pub fn press(take start: App, keys: Str, size: (Int, Int) = (80, 24)) -> (App, Text) {
  var window = Window(start, size)
  screen = window.press(keys)
  (window.app, screen)
}

pub fn app_after(take start: App, keys: Str) -> App { press(start, keys).0 }
pub fn screen_after(take start: App, keys: Str) -> Text { press(start, keys).1 }
pub fn layout_after(take start: App, keys: Str) -> Text { layout(app_after(start, keys).bracket()) }

// This and the next two start from standard seeding.
pub fn app_for(take teams: List<Team>) -> App {
  draft = Draft.standard(teams.size)
  App { editor: Editor(teams, draft) }
}

// With eight teams, the bracket is 1 8 4 5 2 7 3 6, and 3 has played 6.
pub fn in_three_groups(team_count: Size) -> App { app_for(teams_in_groups(team_count, 3)) }

pub fn major(advance: Int?) -> App { app_for(seeded_teams(major_csv.utf8_lossy(), advance)) }

// The preview, the suggestions, the repair and the notes are kept from one key to the next.
fn check_nothing_is_stale(state: App) {
  policy = state.editor.draft.policy
  if state.proposed_swap() is some(swap) {
    expect state.preview == (some(state.editor.preview(swap, true)) catch _ { none })
  } else {
    expect state.preview is none
  }

  if state.mode is :suggesting(swaps, _) {
    expect state.current_flag() is some(flag)
      and swaps == suggestions(state.teams(), policy, state.bracket(), flag)
  }

  if state.mode is :repairing(proposal) {
    expect find_repair(state.teams(), policy, state.bracket()) == :found(proposal.repair)
    var repaired = copy state.editor
    repaired.repair(proposal.repair.holders)
    expect repaired.last_change == proposal.change and repaired.flags == proposal.remaining_flags
  }

  if state.page is :notes {
    expect state.note_rows().join("\n") + "\n"
      == report.notes(state.teams(), policy, state.bracket())
  }
}

test "a reset says so on every page, and that u undoes it" {
  keys = "s\r{each(Page.all).key}R"
  expect screen_after(in_three_groups(8), keys)
    .contains("Back to standard seeding. Press u to undo that")
  expect layout_after(in_three_groups(8), keys + "u") == "1 8 4 5 2 6 3 7"
}

test "a reset that's refused or changes nothing doesn't offer u" {
  expect not screen_after(in_three_groups(8), each("s\rlR", "lR")).contains("Press u")
  expect screen_after(in_three_groups(8), "lR")
    .contains("The bracket already has standard seeding.")
}

test "the notes follow the bracket, even while they're open" {
  expect screen_after(in_three_groups(8), "s\r4").contains("1. T7 (7) ↔ T6 (6)")
  expect screen_after(in_three_groups(8), "s\r4u").contains("None. Every team")
  expect app_after(in_three_groups(8), "4\t").page == :bracket
}

test "a departure that's made by hand is explained too, under the present settings" {
  keys = down + " " + down + down + " "
  screen = screen_after(major(2), keys + "4")
  expect screen.contains("Creates: Night Owls v Red Kraken in the quarterfinals (rematch)")
  expect screen.contains("Creates: Polar Bytes v Lunar Foxes in the quarterfinals (rematch)")
  expect screen_after(major(2), keys + "-4").contains("It changes no flag.")
}

test "no two keys leave anything stale, whatever swap or repair is proposed" {
  // This leaves a swap to undo or reset, and another to redo.
  history = " " + down.repeat(4) + " s\ru" + home_key
  start = app_after(
    in_three_groups(6),
    history + each("s", "+s", "+a", " " + down + down, " " + down + down + " "),
  )
  expect start.preview is not none or start.mode is :repairing(_)

  keys = [down, right, left, escape].map(key => Text(key))
    + " 14lsadfFyn+-turR".chars.map(key => "{key}")
  for first in keys {
    for second in keys { check_nothing_is_stale(app_after(start, first + second)) }
  }
}

test "no keys, on a screen of any size, move a locked team or give away a bye unasked" (
  team_count: TeamCount,
  columns: u8,
  rows: u8,
  choices: [u8; 40],
) {
  keys = [up, down, down, right, left, end_key, escape, " ", " ", "\r", "\t"].map(key => Text(key))
    + "11lsadfFyn+-tcurR?".chars.map(key => "{key}")
  var window = Window(in_three_groups(team_count), (Int(columns) / 2, Int(rows) / 6))
  for index, choice in choices {
    // Generated numbers lean toward 0, so the index spreads them over the keys.
    key = keys[(Int(choice) + 7 * index) % keys.size]
    before = copy window.app.bracket()
    was_asked = window.app.mode is :confirming_bye(_)
    _ = window.press(key)

    state = window.app
    after = state.bracket()
    expect before.locked.all(team => after.line_of(team) == before.line_of(team))
    if key is not "l" | "u" | "r" { expect after.locked == before.locked }
    if key is not "u" | "r" and not (was_asked and key == "y") {
      expect after.granted_byes.all(team => before.has_bye(team))
      expect before.bye_count().all_below(team => after.has_bye(team) or not before.has_bye(team))
    }

    check_nothing_is_stale(state)
    expect state.editor.chances == chances.Chances(state.teams(), after.slots)
    expect state.editor.flags == flags.all_flags(state.teams(), state.editor.draft.policy, after)
  }
}
