// A Session runs the view with no terminal.
import ./draft { Draft }
import ./editor { Editor }
import ./repair { find_repair }
import ./report
import ./reseeding { Reseeding }
import ./samples { layout, major_csv, shuffled_bracket, teams_in_groups, teams_in_places }
import ./standings { Team, seeded_teams }
import ./suggestions { suggestions }

const up = "\x1b[A"
const down = "\x1b[B"
const left = "\x1b[D"
const right = "\x1b[C"
const escape = "\x1b"
const home_key = "\x1b[H"
const end_key = "\x1b[F"
const page_up = "\x1b[5~"
const page_down = "\x1b[6~"

// An app on a screen, with no terminal.
type Window { app: App, session: ui.Session }

fn Window.new(take app: App, size: (Int, Int) = (80, 24)) -> Window {
  Window { app, session: ui.Session.new(size) }
}

// Types the keys, and returns the screen that they leave.
fn Window.press(edit self, keys: Str) -> Text {
  @session.send_keys(keys, uses_alt: false)
  @session.render((edit provider) => with ui.View = edit provider { _ = show(edit @app) }).text()
}

// Types the keys into a new window, and returns the app and the screen that they leave.
fn press(take start: App, keys: Str, size: (Int, Int) = (80, 24)) -> (App, Text) {
  var window = Window(start, size)
  screen = window.press(keys)
  (window.app, screen)
}

fn app_after(take start: App, keys: Str) -> App { press(start, keys).0 }
fn screen_after(take start: App, keys: Str) -> Text { press(start, keys).1 }
fn layout_after(take start: App, keys: Str) -> Text { layout(app_after(start, keys).bracket()) }

// This and the next two start from standard seeding.
fn app_for(take teams: List<Team>) -> App {
  draft = Draft.standard(teams.size)
  App { editor: Editor(teams, draft) }
}

// With eight teams, the bracket is 1 8 4 5 2 7 3 6, and 3 has played 6.
fn in_three_groups(team_count: Size) -> App { app_for(teams_in_groups(team_count, 3)) }

fn major(advance: Int?) -> App { app_for(seeded_teams(major_csv.utf8_lossy(), advance)) }

test "sixteen teams fit on a small screen, with the chances of the one at the cursor" {
  screen = screen_after(in_three_groups(16), down)
  for seed in 1..=16 { expect screen.contains("{seed} T{seed} ") }
  expect screen.contains("T16 (16), rated 1250: QF 1.3%")
}

test "a tree with no blank rows still joins the right lines" {
  joints = screen_after(in_three_groups(16), "").lines()[3..12].map(row => {
    after_label = row.cut('%').1 else panic("{row} has no chance")
    Text(after_label.char_list()[1..18].map(char => "{char}").join("").trim())
  })

  expect joints.join("\n") == """
    ───┬───┬───┬───┬─
    ───┘   │   │   │
    ───┬───┘   │   │
    ───┘       │   │
    ───┬───┬───┘   │
    ───┘   │       │
    ───┬───┘       │
    ───┘           │
    ───┬───┬───┬───┘
    """
}

test "a larger bracket scrolls to the cursor, which stops at the ends" {
  expect screen_after(in_three_groups(64), up).contains("> 1 T1 ")
  expect screen_after(in_three_groups(64), end_key + down).contains(">43 T43 ")
}

test "the tree narrows, so that a small screen still shows the final" {
  expect screen_after(in_three_groups(each(32, 64, 200)), "").lines()[2].contains(" F ")
}

test "the selection widens to a branch, and moves by branches" {
  expect screen_after(in_three_groups(8), right + down).contains("Selected: [T4 (4), T5 (5)]")
  expect screen_after(in_three_groups(6), down).contains("Selected: the bye of T1 (1)")
}

test "holding a team shows where it meets another, and what a swap would do" {
  keys = down + " " + down.repeat(6)
  screen = screen_after(in_three_groups(8), keys)
  expect screen.contains("T8 (8) and T6 (6) can first meet in the final.")
  expect screen.contains("If you swap") and screen.contains("Removes T3 v T6")

  // T1's lead in its first match would fall from 350 to 250.
  expect screen.contains("SF  80.8%   -7.4")

  expect layout_after(in_three_groups(8), keys + escape + " ") == "1 8 4 5 2 7 3 6"
  expect layout_after(in_three_groups(8), keys + " ") == "1 6 4 5 2 7 3 8"
  expect screen_after(in_three_groups(8), keys + " ").contains("SF  80.8%   -7.4")
}

test "branches are swapped whole, and that can be undone and redone" {
  keys = right + down + " " + end_key + "\r"
  expect layout_after(in_three_groups(8), keys) == "1 8 3 6 2 7 4 5"
  expect layout_after(in_three_groups(8), keys + each("u", "R")) == "1 8 4 5 2 7 3 6"
  expect layout_after(in_three_groups(8), keys + "ur") == "1 8 3 6 2 7 4 5"
}

test "a refused swap says why" {
  expect screen_after(in_three_groups(8), "l " + down + down + " ").contains("T1 (1) is locked.")
  expect screen_after(in_three_groups(6), " " + down.repeat(5) + " ")
    .contains("Two byes can't face each other.")
}

test "a refused reset or lock says why" {
  expect screen_after(in_three_groups(8), "s\rlR").contains("T6 (6) is locked.")
  expect screen_after(in_three_groups(8), right + "l").contains("Narrow the selection to one team")
}

test "a reset says so on every page, and that u undoes it" {
  keys = "s\r{each(Page.all).key}R"
  expect screen_after(in_three_groups(8), keys)
    .contains("Back to standard seeding. Press u to undo that")
  expect layout_after(in_three_groups(8), keys + "u") == "1 8 4 5 2 6 3 7"
}

test "a reset that's refused or changes nothing doesn't offer u" {
  expect not screen_after(in_three_groups(8), each("s\rlR", "lR")).contains("Press u")
  expect screen_after(in_three_groups(8), "lR")
    .contains("The bracket already has standard seeding.")
}

test "a preview counts the early meetings that it would create" {
  expect screen_after(in_three_groups(8), down + down + " " + down + down)
    .contains("Creates 3 early meetings")
}

test "only y gives a bye to a lower seed" {
  keys = " " + down + down + " "
  expect screen_after(in_three_groups(6), keys)
    .contains("T4 (4) isn't seeded high enough for a bye")
  expect layout_after(in_three_groups(6), keys + each(" ", "\r", "ny", escape + "y"))
    == "1 - 4 5 2 - 3 6"
  expect layout_after(in_three_groups(6), keys + "y") == "4 - 1 5 2 - 3 6"
}

test "y does nothing until the question is asked" {
  expect layout_after(in_three_groups(6), " " + down + down + "y") == "1 - 4 5 2 - 3 6"
}

test "taking a second top seed's bye needs a second y" {
  keys = " " + down + down + " y " + down + down + " "
  expect screen_after(in_three_groups(6), keys).contains("T2 (2) would lose the bye that it earned")
  expect layout_after(in_three_groups(6), keys) == "4 - 1 5 2 - 3 6"
  expect layout_after(in_three_groups(6), keys + "y") == "4 - 2 5 1 - 3 6"
}

test "a suggestion is only proposed, until Enter makes it" {
  expect screen_after(in_three_groups(8), "").contains("QF T3 v T6, rematch")
  expect screen_after(in_three_groups(8), "s").contains("T6 (6) ↔ T7 (7)")
  expect screen_after(in_three_groups(8), "ss").contains("T6 (6) ↔ T5 (5)")
  expect layout_after(in_three_groups(8), "s") == "1 8 4 5 2 7 3 6"
  expect layout_after(in_three_groups(8), "s\r") == "1 8 4 5 2 6 3 7"
  expect screen_after(in_three_groups(8), "s\r").contains("No early meetings")
}

test "a lock or a new policy withdraws the suggestion that's showing" {
  expect layout_after(in_three_groups(8), "s{each("l", "+", "t")}\r") == "1 8 4 5 2 7 3 6"
  expect layout_after(in_three_groups(8), "sls\r") == "1 8 4 6 2 7 3 5"
}

test "it says so if no swap will do" {
  expect screen_after(in_three_groups(8), end_key + "l" + up + "ls")
    .contains("No one swap removes T3 v T6")
}

test "the organizer chooses how early is early, and which flag to work on" {
  expect screen_after(in_three_groups(8), "--").contains("No early meetings")
  expect screen_after(in_three_groups(8), "+++f").contains("Early meeting 2 of 3")
  expect screen_after(in_three_groups(8), "+F").contains("T5 v T8 in the semifinals (rematch)")
}

test "the list of flags and the cursor follow the chosen flag" {
  screen = screen_after(in_three_groups(16), "F")
  expect screen.contains("QF T11 v T14, rematch") and screen.contains(">14 T14 ")
  expect screen_after(in_three_groups(8), "f").contains(">6 T6 ")
}

test "t goes through each number of top seeds" {
  expect ["t", "tt", "ttt"].map(
    keys => app_after(in_three_groups(16), keys).editor.draft.policy.top_seeds
  ) == [8, 2, 4]
}

test "the page of chances compares with a proposed swap, standard seeding or the last edit" {
  holding = down + " " + end_key
  expect screen_after(in_three_groups(8), "2").contains("1 T1   88.2% · ")
  expect screen_after(in_three_groups(8), holding + "2").contains("1 T1   80.8% -7.4 ")
  expect screen_after(in_three_groups(8), holding + " l\t").contains("1 T1   80.8% -7.4 ")
  expect screen_after(in_three_groups(8), holding + " u2c").contains("1 T1   88.2% +7.4 ")
}

test "the page of meetings has every pair" {
  screen = screen_after(in_three_groups(8), "3" + down + down + right.repeat(4))
  expect screen.contains("3 T3   F  SF   ·   F   F  QF! SF   F")
  expect screen.contains("T3 (3) and T6 (6) can first meet in the quarterfinals.")
}

test "the notes follow the bracket, even while they're open" {
  expect screen_after(in_three_groups(8), "s\r4").contains("1. T7 (7) ↔ T6 (6)")
  expect screen_after(in_three_groups(8), "s\r4u").contains("None. Every team")
  expect app_after(in_three_groups(8), "4\t").page == :bracket
}

test "the list of keys takes the keys while it's open" {
  expect screen_after(in_three_groups(8), "?").contains("Undo and redo")
  expect layout_after(in_three_groups(8), "?s\r") == "1 8 4 5 2 7 3 6"
  expect layout_after(in_three_groups(8), "??s\r") == "1 8 4 5 2 6 3 7"
}

test "the whole screen while a swap is previewed" {
  expect screen_after(in_three_groups(6), "l" + down + down + " " + end_key).trim_end() == """
     1 Bracket  2 Chances  3 Meetings  4 Notes             e export  ? keys  q quit
    ╭ Bracket ────────────────────────────────────╮╭ Early meeting 1 of 1 ─────────╮
    │                    Title   QF  SF   F       ││QF T3 v T6, rematch            │
    │ 1 T1         # G1  44.3% ───┐               ││Rematches before SF; top 4     │
    │                             ├───┐           │╰───────────────────────────────╯
    │   bye                    ───┘   │           │╭ If you swap ──────────────────╮
    │                                 ├───┐       ││T4 (4) ↔ T6 (6)                │
    │*4 T4           G1   6.8% ───┐   │   │       ││Removes T3 v T6                │
    │                             ├───┘   │       ││Creates T3 v T4                │
    │ 5 T5           G2   3.5% ───┘       │       ││Team        Reach Chance Change│
    │                                     ├─      ││T5             SF  57.1%  +14.3│
    │ 2 T2           G2  30.9% ───┐       │       ││T6             SF  42.9%  +13.2│
    │                             ├───┐   │       ││T1              F  78.1%   +5.3│
    │   bye                    ───┘   │   │       ││T2              F  60.1%   -2.6│
    │                                 ├───┘       ││T4             SF  42.9%  -14.3│
    │ 3 T3        !  G3  12.8% ───┐   │           ││T3             SF  57.1%  -13.2│
    │                             ├───┘           ││                               │
    │>6 T6        !  G3   1.7% ───┘               ││                               │
    │                                             ││                               │
    ╰─────────────────────────────────────────────╯╰───────────────────────────────╯
     T4 (4) and T6 (6) can first meet in the final. The chance that they do is
     1.2%.

     ↑↓ choose the other side  ←→ branch  Space swap  Esc put back
    """
}

// Returns the words in each row of a page's table, starting with the headings. A flag's mark ends a
// word, since it can fill the gap before the next cell, as in QF!R16.
fn table_after(drawn: bracket.Bracket, keys: Str) -> (App, List<List<Text>>) {
  draft = Draft { bracket: drawn, policy: flags.Policy.usual(drawn) }
  start = App { editor: Editor(teams_in_groups(drawn.team_count(), 3), draft) }
  (state, screen) = press(start, keys, size: (50, 14))  // It's small, so the table has to scroll.
  rows = screen.lines()
    .filter(row => row.starts_with("│"))
    .map(row => row.replace("│", "").replace("!", "! ").words().map(word => Text(word)))
  (state, rows.filter(row => not row.is_empty()))
}

fn seed_of(number: Str) -> Seed { (number.to_int() else panic("{number} isn't a seed")) - 1 }

test "each meeting that's shown is that of its row and column, wherever the page has scrolled" (
  team_count: samples.TeamCount,
  swaps: List<(u8, u8)>,
  steps: u8,
) {
  drawn = shuffled_bracket(team_count, swaps)
  chosen = Int(steps) % team_count
  (state, rows) = table_after(drawn, "3" + (down + right).repeat(chosen))
  expect rows[0].has("{chosen + 1}") and rows[1..].any(row => seed_of(row[0]) == chosen)

  for row in rows[1..] {
    team = seed_of(row[0])
    expect row[1] == "T{team + 1}"
    expect row[2..] == rows[0].map(seed_of).map(other => {
      if other == team { return Text("·") }
      is_flagged = state.editor.flags.any(
        flag => flag.first == min(team, other) and flag.second == max(team, other)
      )
      round_heading(drawn.meeting_round(team, other), drawn.round_count())
        + if is_flagged { "!" } else { "" }
    })
  }
}

test "each chance that's shown is that of its row and column, wherever the page has scrolled" (
  team_count: samples.TeamCount,
  swaps: List<(u8, u8)>,
  steps: u8,
) {
  drawn = shuffled_bracket(team_count, swaps)
  chosen = Int(steps) % team_count
  (state, rows) = table_after(drawn, "2" + (down + right).repeat(chosen))
  expect rows[1..].any(row => seed_of(row[0]) == chosen)

  standard = chances.Chances(state.teams(), Draft.standard(team_count).bracket.slots)
  actual = chances.Chances(state.teams(), drawn.slots)
  for row in rows[1..] {
    team = seed_of(row[0])
    for column, heading in rows[0] {
      rounds_left = ["Title", "F", "SF", "QF"].find(heading) else panic("{heading} isn't a round")
      round = drawn.round_count() + 1 - rounds_left
      chance = actual.of_reaching(team, round)
      expect row[2 + 2 * column] == percent(chance)
      expect row[3 + 2 * column] == points(chance - standard.of_reaching(team, round))
    }
  }
}

// The preview, the suggestions, the repair and the notes are kept from one key to the next.
fn check_nothing_is_stale(state: App) {
  policy = state.editor.draft.policy
  if state.proposed_swap() is some(swap) {
    expect state.preview == (some(state.editor.preview(swap, true)) catch _ { none })
  } else {
    expect state.preview is none
  }

  if state.mode is :suggesting(swaps, _) {
    expect state.current_flag() is some(flag)
      and swaps == suggestions(state.teams(), policy, state.bracket(), flag)
  }

  if state.mode is :repairing(proposal) {
    expect find_repair(state.teams(), policy, state.bracket()) == :found(proposal.repair)
    var repaired = copy state.editor
    repaired.repair(proposal.repair.holders)
    expect repaired.last_change == proposal.change and repaired.flags == proposal.remaining_flags
  }

  if state.page is :notes {
    expect state.note_rows().join("\n") + "\n"
      == report.notes(state.teams(), policy, state.bracket())
  }
}

test "no two keys leave anything stale, whatever swap or repair is proposed" {
  // This leaves a swap to undo or reset, and another to redo.
  history = " " + down.repeat(4) + " s\ru" + home_key
  start = app_after(
    in_three_groups(6),
    history + each("s", "+s", "+a", " " + down + down, " " + down + down + " "),
  )
  expect start.preview is not none or start.mode is :repairing(_)

  keys = [down, right, left, escape].map(key => Text(key))
    + " 14lsadfFyn+-turR".chars.map(key => "{key}")
  for first in keys {
    for second in keys { check_nothing_is_stale(app_after(start, first + second)) }
  }
}

test "no keys, on a screen of any size, move a locked team or give away a bye unasked" (
  team_count: samples.TeamCount,
  columns: u8,
  rows: u8,
  choices: [u8; 40],
) {
  keys = [up, down, down, right, left, end_key, escape, " ", " ", "\r", "\t"].map(key => Text(key))
    + "11lsadfFyn+-tcurR?".chars.map(key => "{key}")
  var window = Window(in_three_groups(team_count), (Int(columns) / 2, Int(rows) / 6))
  for index, choice in choices {
    // Generated numbers lean toward 0, so the index spreads them over the keys.
    key = keys[(Int(choice) + 7 * index) % keys.size]
    before = copy window.app.bracket()
    was_asked = window.app.mode is :confirming_bye(_)
    _ = window.press(key)

    state = window.app
    after = state.bracket()
    expect before.locked.all(team => after.line_of(team) == before.line_of(team))
    if key is not "l" | "u" | "r" { expect after.locked == before.locked }
    if key is not "u" | "r" and not (was_asked and key == "y") {
      expect after.granted_byes.all(team => before.has_bye(team))
      expect before.bye_count().all_below(team => after.has_bye(team) or not before.has_bye(team))
    }

    check_nothing_is_stale(state)
    expect state.editor.chances == chances.Chances(state.teams(), after.slots)
    expect state.editor.flags == flags.all_flags(state.teams(), state.editor.draft.policy, after)
  }
}

// Opens a draft with one lock, after a correction that has reversed the seeds.
fn reversed_screen(team_count: Size, keys: Str, columns: Size = 80) -> Text {
  teams = teams_in_groups(team_count, 3)
  names = teams.map(team => Text(team.name))
  seeds = Reseeding.between(names.reversed(), names) else panic("they're the same teams")
  var draft = Draft.standard(team_count)
  draft.bracket.toggle_lock(0)

  press(App(Editor(teams, seeds.applied_to(draft)), seeds.changes()), keys, size: (columns, 24)).1
}

test "changes of seed are all counted, and named for as long as there's room" {
  (columns, named) = each((40, 4), (80, 11), (120, 16))
  screen = reversed_screen(16, "", columns)
  expect screen.contains("16 teams changed seed:") and screen.count(" from ") == named
  for seed in 1..=named { expect screen.contains("T{seed} from {17 - seed} to {seed}") }
  expect screen.contains("to {named}{if named < 16 { "…" } else { "." }}")
}

test "the changes of seed outlast the question, and undo stops at the opening" {
  expect reversed_screen(6, each("", down, "y")).contains("6 teams changed seed")
  expect not reversed_screen(6, "y" + down).contains("changed seed")
  expect reversed_screen(6, "lt-Rs\ryu").contains("There's nothing to undo.")
}

test "a question about many byes scrolls to its last team" {
  expect reversed_screen(48, "").contains("T1 (1) now earns a bye")
  expect reversed_screen(48, end_key).contains("T48 (48) keeps a bye")
}

test "a repairs the whole example, as one edit" {
  expect screen_after(major(4), "a").contains("This repair is the best possible.")
  expect screen_after(major(4), "a").contains("It moves 8 teams, removes 12 flags and leaves 0.")
  expect layout_after(major(4), each("a\r", "aa\r", "a\rur"))
    == "1 16 8 11 4 14 5 10 2 15 6 9 3 13 7 12"
  expect screen_after(major(4), "a\ra").contains("Nothing is flagged.")
  expect layout_after(major(4), "a\rau") == layout_after(major(4), "")
}

test "the whole screen while a repair is proposed" {
  expect screen_after(major(2), "a").trim_end() == """
     1 Bracket  2 Chances  3 Meetings  4 Notes             e export  ? keys  q quit
    ╭ The best possible repair ───────────────────╮╭ Early meeting 1 of 2 ─────────╮
    │Void Runners (6) → line of Neon Tigers (7)   ││QF Iron Wolves v Neon Tigers, …│
    │Neon Tigers (7) → line of Void Runners (6)   ││QF Solar Flare v Void Runners,…│
    │No flag would remain.                        ││Rematches before SF; top 4     │
    │                                             │╰───────────────────────────────╯
    │                                             │╭ If you repair ────────────────╮
    │                                             ││A repair that moves 2 teams    │
    │                                             ││Removes 2 early meetings       │
    │                                             ││Team        Reach Chance Change│
    │                                             ││Iron Wolves    SF  71.5%  +15.8│
    │                                             ││Neon Tigers    SF  55.7%  +11.5│
    │                                             ││Lunar Foxes Title   4.6%   -0.1│
    │                                             ││Polar Bytes Title   6.2%   -0.1│
    │                                             ││Red Kraken  Title  10.7%   -0.2│
    │                                             ││Night Owls  Title  31.5%   -0.4│
    │                                             ││Void Runne…    SF  28.5%  -10.2│
    │                                             ││Solar Flare    SF  44.3%  -17.0│
    │                                             ││                               │
    ╰─────────────────────────────────────────────╯╰───────────────────────────────╯
     This repair is the best possible.
     It moves 2 teams, removes 2 flags and leaves 0.

     Enter make this repair  ↑↓ scroll  Esc leave it
    """
}

test "until Enter, the draft and the other pages have the bracket as it stands" {
  page = each("2", "2c", "3", "4", "\t")
  expect screen_after(major(2), "a" + page) == screen_after(major(2), page)
  expect layout_after(major(2), "a" + page + "\r") == "1 8 4 5 2 7 3 6"
  expect layout_after(major(2), "a" + page + "1\r") == "1 8 4 5 2 6 3 7"
}

test "Esc or any other edit drops a repair, and Space doesn't make it" {
  keys = "a" + each(escape, "l", "+", "-", "t", "u", "r", "R", "f", " ")
  expect not screen_after(major(2), keys).contains("This repair")
  expect layout_after(major(2), keys + "\r") == "1 8 4 5 2 7 3 6"
}

test "a repair follows the settings for flags" {
  expect screen_after(major(2), "a+a").contains("removes 4 flags")
  expect layout_after(major(2), "a+a\r") == "1 7 4 6 2 8 3 5"
}

test "a repair works around locks, and names the flag that remains" {
  locks = down.repeat(6) + "l" + down + "l"
  screen = screen_after(major(3), locks + "a")
  expect screen.contains("It moves 6 teams, removes 7 flags and leaves 1.")
  expect repair_words(screen)
    .contains("Remains: Red Kraken v Pixel Storm in the round of 16 (rematch)")
  expect layout_after(major(3), locks + "a\r") == "1 - 7 9 3 - 5 12 2 - 8 11 4 - 6 10"
  expect screen_after(major(3), locks + "a\ra").contains("No repair exists")
  expect layout_after(major(3), locks + "a\rau") == layout_after(major(3), "")
}

// Returns the left panel's words, however its rows are wrapped.
fn repair_words(screen: Str) -> Text {
  screen.lines().filter_map(row => row.split_text("│").get(1)).join(" ").words().list().join(" ")
}

test "a repair leaves an override standing" {
  keys = down.repeat(4) + " " + up + up + " ya"
  expect repair_words(screen_after(major(3), keys))
    .contains("Remains: Night Owls v Polar Bytes in the quarterfinals (top seeds)")
  expect layout_after(major(3), keys + "\r") == "1 - 4 10 8 - 5 11 2 - 6 9 3 - 7 12"
  expect app_after(major(3), keys + "\r").bracket().granted_byes == [7]
}

test "no repair exists if each team has its own place, but s still suggests a swap" {
  var teams = seeded_teams(major_csv.utf8_lossy())
  for seed, edit team in teams { team.finishing_place = seed + 1 }
  screen = screen_after(app_for(teams), "a")
  expect screen.contains("1 of 12") and screen.contains("No repair exists within finishing places")
  expect screen_after(app_for(teams), "as").contains("Suggestion 1 of")
}

test "a is listed among the keys" {
  expect screen_after(in_three_groups(8), "").contains(" a repair ")
  expect screen_after(in_three_groups(8), "?")
    .contains("Repair the whole bracket, within finishing places")
}

test "a departure that's made by hand is explained too, under the present settings" {
  keys = down + " " + down + down + " "
  screen = screen_after(major(2), keys + "4")
  expect screen.contains("Creates: Night Owls v Red Kraken in the quarterfinals (rematch)")
  expect screen.contains("Creates: Polar Bytes v Lunar Foxes in the quarterfinals (rematch)")
  expect screen_after(major(2), keys + "-4").contains("It changes no flag.")
}

test "eight groups of four lose all 48 flags, and every move can be read on a small screen" {
  set_time_limit(120s)
  (proposing, screen) = press(app_for(teams_in_places("ABCDEFGH ".repeat(4))), "+a")
  expect screen.contains("removes 48 flags and leaves 0.")
  expect screen.contains("only the best found") and not screen.contains("best possible")

  words = repair_words(screen + screen_after(proposing, down.repeat(16)))
  repaired = app_after(proposing, end_key + "\r")
  expect repaired.editor.flags.is_empty() and words.contains("No flag would remain.")

  var moves = 0
  for holder, line in proposing.bracket().lines() {
    team = repaired.bracket().slots[line] else panic("there are no byes")
    move = "{seeded_name(repaired.teams(), team)} → line of {seeded_name(repaired.teams(), holder)}"
    expect words.contains(move) == (team != holder)
    if team != holder { moves += 1 }
  }

  expect moves == 24
}

test "a long list of remaining flags scrolls to its end" {
  set_time_limit(120s)
  proposing = app_after(app_for(teams_in_places("ABCDEFGH ".repeat(4))), "++a")
  words = repair_words(
    List.filled_by(4, page => screen_after(proposing, down.repeat(16 * page))).join("\n")
  )
  remaining = app_after(proposing, "\r").editor.flags
  expect remaining.size == 16 and words.contains("16 flags would remain.")
  for flag in remaining {
    expect words.contains("Remains: {wording.flag_note(proposing.teams(), flag, 5)}")
  }
}

test "a search that gives up says only that it found none" {
  set_time_limit(120s)
  screen = screen_after(app_for(teams_in_places("ABCDEFGH ".repeat(4))), "++a\ra")
  expect screen.contains("No repair was found") and not screen.contains("exists")
}

// Draws from the same start each time, and counts how often each order comes up.
fn tally_draws(start: App, draw_count: Size) -> Map<Text, Int> {
  var counts = Map<Text, Int>()
  for _ in 0..draw_count {
    var state = copy start
    state.draw_lots()
    counts.increment(layout(state.bracket()))
  }

  counts
}

// Presses d until the bracket changes.
fn draw_until_moved(start: App) -> (App, Text) {
  for _ in 0..100 {
    (state, screen) = press(start, "d")
    if layout(state.bracket()) != layout(start.bracket()) { return (state, screen) }
  }

  panic("nobody ever moved")
}

// Writes an x for each of these seeds, which are counted from 1.
fn masked(order: Str, seeds: [Int]) -> Text {
  order.words()
    .map(word => Text(if seeds.any(seed => "{seed}" == word) { "x" } else { word }))
    .join(" ")
}

test "the runners-up are drawn against the winners, and each order comes up about as often" {
  counts = tally_draws(app_after(major(2), down), 2400)
  expect counts.size == 24
  for order, count in counts {
    expect masked(order, [5, 6, 7, 8]) == "1 x 4 x 2 x 3 x" and 50 <= count <= 150
  }
}

test "a draw says what it did, and is one edit, which redo brings back" {
  start = app_after(major(4), down.repeat(7))
  expect start.teams()[start.team_at_cursor() else panic("there are no byes")].name == "Pixel Storm"
  (drawn, screen) = draw_until_moved(start)
  expect masked(layout(drawn.bracket()), [9, 10, 11, 12]) == "1 16 8 x 4 13 5 x 2 15 7 x 3 14 6 x"

  moved =
    [8, 9, 10, 11].count(team => drawn.bracket().line_of(team) != start.bracket().line_of(team))
  expect screen.lines().has(" Drew lots for place 3, and {moved} teams moved.")
  expect screen.contains("Last change") and screen.contains("A draw for place 3 that moved")
  expect screen.contains("Reach Chance Change")
  expect layout_after(drawn, "u") == layout(start.bracket())
  expect screen_after(drawn, "uu").contains("There's nothing to undo.")
  expect layout_after(drawn, "ur") == layout(drawn.bracket())
}

test "a draw takes no notice of flags, and is exported like any other bracket" {
  // These answers have seed 8 trade lines with seed 5.
  for answer in [0, 1, 2, 0] { Random.below.answer_next(answer) }
  (drawn, screen) = press(major(2), down + "d")
  expect layout(drawn.bracket()) == "1 5 4 8 2 7 3 6"
    and screen.contains("Creates 2 early meetings")
  expect drawn.editor.flags.map(flag => (flag.round, flag.is_rematch)) == List.filled(4, (1, true))

  text = report.export_text(drawn.teams(), drawn.editor.draft.policy, drawn.bracket())
  expect text.count("↔") == 1 and text.contains("""
    1. Lunar Foxes (8) ↔ Red Kraken (5)
       Creates: Night Owls v Red Kraken in the quarterfinals (rematch)
       Creates: Polar Bytes v Lunar Foxes in the quarterfinals (rematch)
    """)
}

test "a draw uses the lines that the teams hold now" {
  start = app_after(major(2), "{down} {down} {down}")
  expect layout(start.bracket()) == "1 4 8 5 2 7 3 6" and start.team_at_cursor() == 4
  counts = tally_draws(start, 600)
  expect counts.size == 24
  for order, _ in counts { expect masked(order, [5, 6, 7, 8]) == "1 4 x x 2 x 3 x" }
}

test "d drops whatever is picked up, suggested or proposed, even if nobody moves" {
  if each(false, true) {
    for answer in 0..4 { Random.below.answer_next(answer) }
  }

  drawn = app_after(major(2), down + each("a", "s", " " + down + down) + "d")
  expect drawn.mode is :browsing and drawn.preview is none
  picking = app_after(drawn, "\r")
  expect picking.mode is :holding(_) and layout(picking.bracket()) == layout(drawn.bracket())
}

test "d asks for one team, if a match or a bye is selected" {
  (advance, keys) = each((2, right), (2, right + "a"), (3, right), (3, down))
  (refused, screen) = press(major(advance), keys + "d")
  expect screen.contains("Select one team") and refused.mode is :browsing
  expect screen_after(refused, "u").contains("There's nothing to undo.")
}

test "two runners-up are exchanged about half the time, and otherwise there's nothing to undo" {
  start = app_after(app_for(teams_in_places("AB AB")), down)
  var exchanges = 0
  for _ in 0..200 {
    (drawn, screen) = press(start, "d")
    if layout(drawn.bracket()) == "1 3 2 4" {
      exchanges += 1
      expect screen.contains("place 2, and 2 teams moved.")
    } else {
      expect layout(drawn.bracket()) == "1 4 2 3"
        and screen.contains("Every team drew its own line")
      expect screen_after(drawn, "u").contains("There's nothing to undo.")
    }
  }

  expect 60 <= exchanges <= 140
}

test "a draw that moves nobody leaves what there was to redo" {
  for answer in 0..4 { Random.below.answer_next(answer) }
  expect layout_after(major(2), "a\rudr") == "1 8 4 5 2 6 3 7"
}

test "teams with no group draw with those that they tied with, if any" {
  var standings_text = "team,group,place,rating\n"
  for seed, finishing_place in [1, 2, 3, 3, 3, 6, 6, 8] {
    standings_text.add("T{seed + 1},,{finishing_place},{1800 - 10 * seed}\n")
  }

  start = app_for(seeded_teams(standings_text))
  counts = tally_draws(app_after(start, down + down), 200)
  expect counts.size == 6
  for order, _ in counts { expect masked(order, [3, 4, 5]) == "1 8 x x 2 7 x 6" }

  expect screen_after(start, "d").contains("T1 (1) has nobody to draw lots with.")
  expect screen_after(start, "du").contains("There's nothing to undo.")
}

test "a locked team stays out of the draw, even if it's the one selected" {
  start = app_after(major(2), down + "l" + each("", down + down))
  counts = tally_draws(start, 200)
  expect counts.size == 6
  for order, _ in counts { expect masked(order, [5, 6, 7]) == "1 8 4 x 2 x 3 x" }
  expect draw_until_moved(start).1.contains("moved. Locked teams stay out of the draw.")
}

test "a draw changes nobody's bye, whether it was earned or an override" {
  // Lunar Foxes (8) is given the bye of Polar Bytes (4).
  overridden = app_after(major(3), down.repeat(4) + " " + up + up + " y")
  expect layout(overridden.bracket()) == "1 - 4 9 8 - 5 12 2 - 7 10 3 - 6 11"
  for (keys, seeds) in [("", [1, 2, 3]), (down + down, [5, 6, 7])] {
    start = app_after(overridden, keys)
    counts = tally_draws(start, 200)
    expect counts.size == 6
    for order, _ in counts {
      expect masked(order, seeds) == masked(layout(start.bracket()), seeds)
    }

    expect draw_until_moved(start).1.contains("moved. Teams with byes draw only among")
  }
}

test "if a lock or a bye leaves nobody to draw with, it says so" {
  (finishing_places, keys, reason) =
    each(("AB AB", "ld", "Locked teams"), ("AB A", "d", "Teams with byes"))
  screen = screen_after(app_for(teams_in_places(finishing_places)), keys)
  expect screen.contains("A1 (1) has nobody to draw lots with. {reason}")
}

test "d does nothing on the other pages, or while she's asked about a bye" {
  _ = press(in_three_groups(6), each("2", "3", "4", "?", " " + down + down + " ") + "d")
  expect Random.below never called
}

test "d is listed among the keys" {
  expect screen_after(in_three_groups(8), "").contains(" d draw  l lock  u undo")
  expect screen_after(in_three_groups(8), "?")
    .contains("Draw lots for the selected team's finishing place")
}

test "Page Down and Page Up move eight lines, and stop at the end" {
  expect screen_after(major(none), page_down).contains("Iron Wolves (2), rated")
  expect screen_after(major(none), page_down + page_down).contains("Crit Happens (11), rated")
  expect screen_after(major(none), page_down + page_down + page_up)
    .contains("Pixel Storm (12), rated")
}

test "s goes through the suggestions, and then shows the first again" {
  (presses, shown, partner) =
    each((1, 1, "Lunar Foxes"), (5, 5, "Red Kraken"), (6, 1, "Lunar Foxes"))
  (state, screen) = press(major(2), "s".repeat(presses))
  expect screen.contains("Suggestion {shown} of 5")
  expect state.preview is some(change) and change.title.starts_with("Neon Tigers (7) ↔ {partner} (")
}
