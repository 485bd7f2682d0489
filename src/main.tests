// These tests run the real main on a fake terminal. Time is simulated, so waiting takes no time.
import file_details
import sockets { FakeSignals }
import system { FakeDisk, FakeEnv, FakeLog, FakeStdin, FakeStdout }
import unix { FakeMachine, FakeTerminal }
import extra/tui
import ./bracket { Bracket }
import ./editor { Editor }
import ./samples {
  TeamCount, four_teams, major_csv, shuffled_bracket, some_policy, teams_in_groups,
}

fn disk_with_standings() -> FakeDisk {
  var disk = FakeDisk.new()
  disk.files["cup.csv"] = copy four_teams.bytes
  disk
}

with Env = FakeEnv { vars: Map(), arguments: ["cup.csv"] },
  Fs, Disk, FileInfo, FileControl = disk_with_standings(),
  Log = FakeLog.new(),
  Machine = FakeMachine.new(),
  Signals = FakeSignals.new(),
  Stdin = FakeStdin { input: [], stays_open: true },
  Stdout, Console = FakeStdout.new(),
  Terminal = FakeTerminal.new()

test "q quits, and the terminal is put back" {
  // If the q were lost, the program would rightly keep running.
  run_as_written()
  Stdin.after(2s, "q")
  expect main() == 0 and Terminal.mode is :normal
  expect Stdout.out.contains("Owls")
}

test "Ctrl-C isn't a success" {
  run_as_written()
  Stdin.after(1s, "\x03")
  expect main() == 130
}

test "the terminal is put back after SIGTERM" {
  run_as_written()  // If the signal were lost, the program would rightly keep running.
  Signals.after(1s, :term)
  _ = main()
  expect Terminal.mode is :normal and Signals.exit_signal == :term
}

test "it says so if there's no terminal" {
  Terminal.attached = false
  expect main() == 1 and Log.lines.any(line => line.contains("can't use the terminal"))
}

test "a mistake in the standings is reported before the screen opens" {
  Fs.files["cup.csv"] = four_teams.replace("1800", "high").into_bytes()
  expect main() == 1 and Log.lines == ["seeder: cup.csv: line 3: rating must be a number"]
}

fn file_text(name: Str) -> Text { Fs.files[name].utf8_lossy() }

// Runs the program, types the keys, and quits a little later.
fn run_with_keys(keys: Str) -> u8 {
  run_as_written()
  Stdin.after(1s, keys)
  Stdin.after(2s, "q")
  main()
}

test "e exports the bracket as it stands" {
  expect run_with_keys("s\re") == 0 and Stdout.out.contains("Exported")
  expect file_text("cup.bracket.txt").contains("1. Wolves (4) ↔ Bears (3)")
}

test "--advance takes exactly that many places from each group" {
  Fs.files["cup.csv"] = concat([four_teams, "\nHares,A,3,1500\nMoles,B,3,1400"])
  advance = each(1..=4)
  Env.arguments = ["cup.csv", "--advance", "{advance}"]
  expect run_with_keys("e") == 0

  names = ["Owls", "Foxes", "Bears", "Wolves", "Hares", "Moles"]
  expect names.filter(name => file_text("cup.bracket.txt").contains(name))
    == names.first_items(2 * advance)
}

// Makes the example the standings of the next runs, after replacing each first text with its
// second.
fn use_major(advance: Int?, corrections: [(Str, Str)] = []) {
  var text = major_csv.utf8_lossy()
  for (was, now) in corrections { text = text.replace(was, now) }
  Fs.files["major.csv"] = text.into_bytes()
  Env.arguments = ["major.csv"]
  if advance is some(count) { Env.arguments.append(["--advance", "{count}"]) }
}

test "a repair is saved and exported only after Enter, and its departure says why" {
  use_major(advance: 2)
  expect run_with_keys("ae") == 0 and not Fs.files.has("major.draft.json")
  expect file_text("major.bracket.txt").contains("None. Every team")

  expect run_with_keys("a\r") == 0 and run_with_keys("e") == 0
  expect not file_text("major.bracket.txt").contains("\n2. ")
  expect file_text("major.bracket.txt").contains("""
    1. Neon Tigers (7) ↔ Void Runners (6)
       Removes: Iron Wolves v Neon Tigers in the quarterfinals (rematch)
       Removes: Solar Flare v Void Runners in the quarterfinals (rematch)
    """)
}

test "a tie for second place is refused by --advance 2, and only by that" {
  tie = [("Glass Cannon,B,3,4", "Glass Cannon,B,2,5")]
  use_major(advance: 3, tie)
  expect run_with_keys("e") == 0
  expect file_text("major.bracket.txt").contains("(12)")
  expect not file_text("major.bracket.txt").contains("(13)")
  use_major(advance: none, tie)
  expect run_with_keys("e") == 0 and file_text("major.bracket.txt").contains("(16)")

  use_major(advance: 2, tie)
  expect run_with_keys("") == 1
  expect Log.lines == [
    "seeder: major.csv: with --advance 2, group B would send 3 teams: Iron Wolves, Neon Tigers, Glass Cannon",
  ]
}

test "the files are named after the standings, and go in the current folder" {
  Fs.files["events/cup.2027.csv"] = copy four_teams.bytes
  Env.arguments = ["events/cup.2027.csv"]
  expect run_with_keys("le") == 0
  expect Fs.files.has("cup.2027.draft.json") and Fs.files.has("cup.2027.bracket.txt")
}

test "--draft and --out choose other files, and an export replaces the last one" {
  Env.arguments = ["cup.csv", "--draft", "work", "--out", "final"]
  expect run_with_keys("es\r") == 0 and file_text("final").contains("None. Every team")
  expect run_with_keys("e") == 0 and file_text("final").contains("1. Wolves (4) ↔ Bears (3)")
  expect Fs.files.keys().sorted() == ["cup.csv", "final", "work"]
}

test "a wrong option or a missing file is reported" {
  Env.arguments = ["cup.csv", "--advance", "0"]
  expect main() == 2
  Env.arguments = ["other.csv"]
  expect main() == 1 and Log.lines.last() == "seeder: other.csv: no such file or folder"
}

test "the export never replaces the standings" {
  Env.arguments = ["cup.csv", "--out", "./cup.csv"]
  expect run_with_keys("e") == 0 and Stdout.out.contains("Not exported")
  expect file_text("cup.csv") == four_teams
}

test "the export never takes the draft's name, even before there is a draft" {
  Env.arguments = ["cup.csv", "--out", each("cup.draft.json", "./cup.draft.json")]
  if each(false, true) { expect run_with_keys("l") == 0 }
  expect run_with_keys("e") == 0 and Stdout.out.contains("Not exported")
  expect run_with_keys("") == 0
}

test "the export doesn't reach a missing draft through a link" {
  file_details.make_symlink("cup.draft.json", "final")
  Env.arguments = ["cup.csv", "--out", "final"]
  expect run_with_keys("e") == 0 and Stdout.out.contains("Not exported")
  expect run_with_keys("") == 0
}

test "on a Mac, other capitals name the same draft" {
  Machine.system_info = unix.System { name: "macOS", version: "15" }
  Fs.ignores_case = true
  _opened = Files { standings: "cup.csv", draft: "CUP.draft.json", export: "final" }.open(none)
  expect run_with_keys("") == 1 and Log.lines[0].contains("is in use")
}

test "a draft in a missing folder can't be reserved, so it's refused" {
  Env.arguments = ["cup.csv", "--draft", "nowhere/work"]
  expect main() == 1 and Log.lines == ["seeder: nowhere/work: no such file or folder"]
}

test "the standings aren't called a damaged draft" {
  Env.arguments = ["cup.csv", "--draft", "./cup.csv"]
  expect main() == 1
  expect Log.lines == ["seeder: ./cup.csv has the standings, so name another file with --draft"]
}

test "no link between the export and another file costs that file, or passes for an export" {
  links: List<(Path, Path)> = [("work", "final"), ("final", "work"), ("cup.csv", "final")]
  (target, link) = links[each(0..3)]
  file_details.make_symlink(target, "between")
  file_details.make_symlink(if each(true, false) { target } else { "between" }, link)
  Env.arguments = ["cup.csv", "--draft", "work", "--out", "final"]
  has_lock = each(false, true)
  if has_lock { expect run_with_keys("l") == 0 }

  expect run_with_keys(each("e", "teu")) == 0 and not Stdout.out.contains("Exported")
  expect file_text("cup.csv") == four_teams

  var expected = Draft.standard(4)
  if has_lock { expected.bracket.toggle_lock(0) }
  files = Files { standings: "cup.csv", draft: "work", export: "final" }
  expect files.open(none).editor.draft == expected
}

test "an export that fails says so" {
  Fs.free_bytes = 0
  expect run_with_keys("e") == 0 and Stdout.out.contains("Not exported")
}

test "swaps, locks and the policy are there in the next run" {
  expect run_with_keys("s\rlt") == 0 and run_with_keys("Re") == 0
  expect file_text("cup.bracket.txt").contains("1. Wolves (4) ↔ Bears (3)")
  expect file_text("cup.bracket.txt").contains("crowding of the top 2")
}

test "a swap is saved even if a signal comes right after it" {
  run_as_written()
  Stdin.after(1s, "s\r")
  Signals.after(1010ms, each(:term, :hup))
  _ = main()
  expect file_text("cup.draft.json").contains(`"slots":[0,2,1,3]`)
}

test "a save that fails is reported on the screen and at the end" {
  Fs.free_bytes = 0
  expect run_with_keys("l") == 1 and Stdout.out.contains("Not saved")
  expect Log.lines.any(line => line.contains("weren't saved"))
}

test "an undo is saved, even after a save that failed but reached the disk" {
  run_as_written()
  files = Files { standings: "cup.csv", draft: "work", export: "final" }
  opened = files.open(none)
  var state = State { saved: opened.editor.draft, app: App { editor: opened.editor } }
  state.app.toggle_lock()
  files.write_draft(state.app.editor)  // This stands for the part of the save that worked.
  Fs.free_bytes = 0
  expect save_changes(edit state, files) fails _

  Fs.free_bytes = 1 << 20
  state.app.undo()
  save_changes(edit state, files)
  _ = take opened
  expect files.open(none).editor.draft == Draft.standard(4)
}

test "a draft survives new ratings and new seeds" {
  expect run_with_keys("s\r") == 0
  (was, now) = each(("1800", "1850"), ("1800", "1950"), ("1600", "1750"))
  Fs.files["cup.csv"] = four_teams.replace(was, now).into_bytes()
  expect run_with_keys("") == 0
}

test "a draft survives a change to a name's capitals" {
  expect run_with_keys("s\r") == 0
  Fs.files["cup.csv"] = four_teams.replace("Wolves", "WOLVES").into_bytes()
  expect run_with_keys("e") == 0
  expect file_text("cup.bracket.txt").contains("1. WOLVES (4) ↔ Bears (3)")
}

test "a draft that breaks a rule is refused, and left alone" {
  expect run_with_keys("s\r") == 0
  (sound, broken) = each(
    (`"slots":[0,2,1,3]`, `"slots":[0,2,2,3]`),
    (`"granted_byes":[]`, `"granted_byes":[9]`),
    (`"early_rounds":1`, `"early_rounds":7`),
    (`"early_rounds":1`, `"early_rounds":2`),
    (`"top_seeds":4`, `"top_seeds":1`),
    (`"top_seeds":4`, `"top_seeds":3`),
    (`"top_seeds":4`, `"top_seeds":8`),
    (`"locked":[]`, `"locked":[4]`),
    (`"locked":[]`, `"lockex":[1]`),
    (`"slots":[0,2,1,3],"places":[0,2,1,3]`, `"slots":[0,null,1,2],"places":[0,2,3]`),
    ("}}}", ""),
  )
  damaged = file_text("cup.draft.json").replace(sound, broken)
  Fs.files["cup.draft.json"] = copy damaged.bytes
  expect run_with_keys("l") == 1 and Log.lines[0].contains("is damaged")
  expect file_text("cup.draft.json") == damaged
}

test "the refusal of a bracket that breaks a rule names the draft's own keys" {
  (bracket, keys) = each(
    (`"slots":[0,null,1],"places":[0,2,3]`, `"slots" and "places"`),
    (`"slots":[0,1,2,3,4,5],"places":[0,1,2,3,4,5]`, `"slots"`),
    (`"slots":[0,null,1,2],"places":[0,3,2]`, `"slots" and "places"`),
    (`"slots":[0,0,1,2],"places":[0,2,3]`, `"slots" and "places"`),
    (`"slots":[0,1,2,3,4,null,null,null],"places":[0,1,2,3,4]`, `"slots"`),
    (`"slots":[2,null,1,0],"places":[3,2,0]`, `"slots", "places" and "granted_byes"`),
    (`"slots":[0,1],"places":[0,1],"granted_byes":[0]`, `"slots", "places" and "granted_byes"`),
    (`"slots":[0,1],"places":[0,1],"locked":[2]`, `"places" and "locked"`),
  )
  Fs.files["cup.draft.json"] = concat([`{"seeding":[],"draft":{"bracket":{`, bracket, `}}}`])
  expect main() == 1
    and Log.lines[0].contains("is damaged (\"draft.bracket\": breaks a rule on {keys}). ")
}

test "a draft that can't be read isn't taken for a missing one" {
  Fs.files["cup.draft.json/notes"] = []
  expect run_with_keys("") == 1 and Log.lines[0].contains("cup.draft.json")
}

test "a draft is refused if it hides an override, or records an earned bye as one" {
  Fs.files["cup.csv"] = four_teams.replace("Wolves,A,2,1600", "").into_bytes()
  (keys, sound, broken) = each(
    ("l", `"granted_byes":[]`, `"granted_byes":[0]`),
    (" \x1b[F y", `"granted_byes":[2]`, `"granted_byes":[]`),
  )
  expect run_with_keys(keys) == 0 and run_with_keys("") == 0
  Fs.files["cup.draft.json"] = file_text("cup.draft.json").replace(sound, broken).into_bytes()
  expect run_with_keys("") == 1 and Log.lines[0].contains("is damaged")
}

test "every policy that the keys can choose is read back" {
  team_count = each(2, 3, 9)
  rows = List.filled_by(team_count, seed => "T{seed},,{seed + 1},0\n").join("")
  Fs.files["cup.csv"] = concat(["team,group,place,rating\n", rows])
  for keys in ["l", "t", "t", "t", "++++", "----"] { expect run_with_keys(keys) == 0 }
}

// Runs the program as run_with_keys does, and returns the last screen that it drew.
fn screen_after(keys: Str) -> Text {
  start = Stdout.out.size
  expect run_with_keys(keys) == 0
  (drawing, _) = Stdout.out[start..].cut_bytes("\x1b[?1049l")
  var pane = tui.Pane.new(80, 24, 0)
  _ = pane.push(drawing)
  pane.frame(0).text()
}

fn go_to(line: Size) -> Text { "\x1b[H" + "\x1b[B".repeat(line) }

// Swaps Pixel Storm with Glass Cannon, and locks Glass Cannon.
fn arrange_major() {
  use_major(advance: 3)
  expect run_with_keys("{go_to(11)} {go_to(7)} l") == 0
}

// Returns the row that shows this line of a bracket of sixteen.
fn row_of_line(screen: Str, line: Size) -> Text { screen.lines()[3 + line] }

test "a corrected rating keeps the bracket, and the new seeds are told once" {
  arrange_major()
  use_major(advance: 3, [("1605", "1665")])
  screen = screen_after("")
  expect screen.contains("2 teams changed seed: Glass Cannon from 10 to 9, Rush Hour from 9 to 10.")
  expect row_of_line(screen, 6).contains("Red Kraken")
    and row_of_line(screen, 7).contains(" 9 Glass Cannon #")
  expect row_of_line(screen, 2).contains("Lunar Foxes")
    and row_of_line(screen, 3).contains("10 Rush Hour")
  expect screen.count("#") == 1

  expect not screen_after("").contains("changed seed")
  expect screen_after(go_to(7)).contains("Glass Cannon (9), rated 1665: QF 32.1%")
}

// Lists the name on each line, and whether that team is locked.
fn named_lines(editing: Editor) -> List<(Text, Bool)?> {
  drawn = editing.draft.bracket
  drawn.slots.map(
    slot => slot.map(team => (Text(editing.teams[team].name), drawn.locked.has(team)))
  )
}

test "any draft outlasts any new order of its teams, and a wrong bye needs a y" (
  team_count: TeamCount,
  swaps: List<(u8, u8)>,
  locks: List<u8>,
  settings: (u8, u8),
  ratings: [u8; 16],
) {
  var drawn = shuffled_bracket(team_count, swaps)
  for lock in locks { drawn.toggle_lock(Int(lock) % team_count) }
  policy = some_policy(drawn, settings)
  before = Editor(teams_in_groups(team_count, 1), Draft { bracket: drawn, policy })
  files = Files { standings: "cup.csv", draft: "cup.draft.json", export: "cup.bracket.txt" }
  files.write_draft(before)
  saved = file_text("cup.draft.json")

  rows = List.filled_by(team_count, team => "T{team + 1},,1,{ratings[team]}\n").join("")
  Fs.files["cup.csv"] = concat(["team,group,place,rating\n", rows])
  order = List.filled_by(team_count, team => team).sorted_by(team => -Int(ratings[team]))
  is_untouched = drawn.slots == Bracket.standard(team_count).slots and drawn.locked.is_empty()
  asks = not is_untouched and order.any(team => {
    earns_bye = order[..drawn.bye_count()].has(team)
    earns_bye != (team < drawn.bye_count()) and earns_bye != drawn.has_bye(team)
  })

  expect run_with_keys("en") == 0 and Fs.files.has("cup.bracket.txt") != asks
  expect (file_text("cup.draft.json") == saved) == (asks or order.is_sorted())
  if asks {
    Stdin.after(100ms, "y")  // The q of the last run is still to come.
    expect main() == 0 and file_text("cup.draft.json") != saved
  }

  opened = files.open(none)
  after = opened.editor
  expect after.teams.map(team => team.name) == order.map(team => before.teams[team].name)
  expect after.draft.policy == policy
  if is_untouched {
    expect after.draft.bracket == Bracket.standard(team_count)
  } else {
    expect named_lines(after) == named_lines(before)
  }
}

test "a draft for other teams is refused, and left alone" {
  arrange_major()
  saved = file_text("major.draft.json")
  use_major(advance: each(2, 3, 4), [
    each(("Rush Hour", "Rush Minute"), ("Night Owls", "Day Owls")),
  ])
  expect run_with_keys("") == 1
    and Log.lines == [
      "seeder: ./major.draft.json is for other teams. To start again, remove it or name another with --draft",
    ]
  expect file_text("major.draft.json") == saved
}

test "the --advance that's named is one that a tie doesn't refuse" {
  tie = [
    ("Glass Cannon,B,3", "Glass Cannon,B,2"),
    (",3,3,", ",4,3,"),
    ("Rush Hour,D,3", "Rush Hour,D,4"),
  ]
  use_major(advance: 3, tie)
  expect run_with_keys("l") == 0
  use_major(advance: each(none, 2), tie)
  expect run_with_keys("") == 1 and Log.lines[0].ends_with(". The draft opens with --advance 3")
}

test "a draft that's run with the wrong --advance says which opens it, and is left alone" {
  cases: List<(Int?, Int?, Str)> = [
    (2, none, "with --advance 2"),
    (2, 3, "with --advance 2"),
    (3, 2, "with --advance 3"),
    (3, 4, "with --advance 3"),
    (none, 2, "without --advance"),
    (4, 2, "without --advance"),
  ]
  (made_with, run_with, advice) = cases[each(0..6)]
  use_major(advance: made_with)
  expect run_with_keys("a\r") == 0
  saved = file_text("major.draft.json")

  use_major(advance: run_with)
  expect run_with_keys("") == 1
    and Log.lines
      == ["seeder: ./major.draft.json has a different number of teams. The draft opens {advice}"]
  expect file_text("major.draft.json") == saved
}

// These make Lunar Foxes the winner of group D, in place of Polar Bytes.
const new_winner_of_d = [
  ("Polar Bytes,D,1,6", "Polar Bytes,D,2,5"),
  ("Lunar Foxes,D,2,5", "Lunar Foxes,D,1,6"),
]

test "a correction that changes who earns a bye asks first, and nothing is written without a y" {
  arrange_major()
  saved = file_text("major.draft.json")
  use_major(advance: 3, new_winner_of_d)
  screen = screen_after("eR")
  expect screen.contains("Polar Bytes (8) keeps a bye that it no longer earns.")
  expect screen.contains("Lunar Foxes (4) now earns a bye, but doesn't get one.")

  (keys, exit_code) = each(("eRn", 0), ("nye", 0), ("\x1b", 0), ("\x03", 130))
  Stdin.after(1s, keys)
  expect main() == exit_code
  expect file_text("major.draft.json") == saved and not Fs.files.has("major.bracket.txt")
}

test "y keeps the bracket as an override, which she can give back" {
  arrange_major()
  use_major(advance: 3, new_winner_of_d)
  expect run_with_keys("ye") == 0
  text = file_text("major.bracket.txt")
  expect text.contains("Given by the organizer's override: Polar Bytes (8)")
  expect text.contains("Lost to that override: Lunar Foxes (4)") and text.count("↔") == 2

  screen = screen_after("{go_to(2)} {go_to(4)} ")
  expect row_of_line(screen, 4).contains("Lunar Foxes") and row_of_line(screen, 5).contains("bye")
}

test "a draft that places nobody takes the new standard seeding, and keeps its settings" {
  use_major(advance: 3)
  expect run_with_keys("-") == 0
  use_major(advance: 3, new_winner_of_d)
  screen = screen_after("e")
  expect row_of_line(screen, 2).contains("Polar Bytes")
    and row_of_line(screen, 3).contains("Rush Hour")
  expect row_of_line(screen, 4).contains("Lunar Foxes") and row_of_line(screen, 5).contains("bye")
  expect file_text("major.bracket.txt").contains("None. Every team")
  expect file_text("major.bracket.txt").contains("rematches before the quarterfinals")
}

// Returns the seeds of the example's saved draft, from the top and counted from 1.
fn saved_order(advance: Int?) -> List<Int> {
  files = Files { standings: "major.csv", draft: "major.draft.json", export: "final" }
  files.open(advance).editor.draft.bracket.slots.filter_map(slot => slot.map(team => team + 1))
}

test "a draw is there in the next run" {
  use_major(advance: none)
  for _ in 0..4 { Random.below.answer_next(0) }
  expect screen_after("{go_to(7)}dur").contains("A draw for place 3 that moved")
  expect saved_order(none) == [1, 16, 8, 10, 4, 13, 5, 9, 2, 15, 7, 11, 3, 14, 6, 12]
  expect row_of_line(screen_after(""), 15).contains("12 Pixel Storm")
}

test "a draw goes by the places in today's standings" {
  use_major(advance: 2)
  expect run_with_keys("a\r") == 0
  use_major(advance: 2, new_winner_of_d)
  expect saved_order(2) == [1, 4, 8, 5, 2, 6, 3, 7]

  // Polar Bytes is now a runner-up, and Lunar Foxes a winner.
  for _ in 0..4 { Random.below.answer_next(0) }
  expect screen_after("{go_to(2)}d").contains("Drew lots for place 2, and 4 teams moved.")
  expect saved_order(2) == [1, 4, 5, 6, 2, 7, 3, 8]
}

// These exchange the seeds of Neon Tigers and Void Runners.
const wrong_points = [
  ("Red Kraken,A,2,6", "Red Kraken,A,2,7"),
  ("Neon Tigers,B,2,5", "Neon Tigers,B,2,6"),
]

// Repairs the example, and then enters the points that make the repair look like standard seeding.
fn repair_and_miscorrect() {
  use_major(advance: 2)
  expect run_with_keys("a\r") == 0 and saved_order(2) == [1, 8, 4, 5, 2, 6, 3, 7]
  use_major(advance: 2, wrong_points)
}

// A bracket of eight has a blank row between its lines, which are counted from 1.
fn shows_on_line(screen: Str, line: Size, name: Str) -> Bool {
  row_of_line(screen, 2 * (line - 1)).cut('%').0.contains(name)
}

test "a repair outlasts a correction that's taken back, unless R is pressed and not undone" {
  repair_and_miscorrect()
  screen = screen_after(each("", "t", "Ru"))
  expect saved_order(2) == [1, 8, 4, 5, 2, 7, 3, 6]
  expect shows_on_line(screen, 6, "Void Runners") and shows_on_line(screen, 8, "Neon Tigers")

  use_major(advance: 2)
  restored = screen_after("")
  expect saved_order(2) == [1, 8, 4, 5, 2, 6, 3, 7]
  expect shows_on_line(restored, 6, "Void Runners") and restored.contains("No early meetings")
}

test "R gives up lines that a correction has made standard, and is an edit" {
  repair_and_miscorrect()
  expect screen_after("R").contains("Press u to undo")
  expect saved_order(2) == [1, 8, 4, 5, 2, 7, 3, 6]
  expect screen_after("R").contains("already has standard seeding")

  use_major(advance: 2)
  expect shows_on_line(screen_after("e"), 6, "Neon Tigers")
  expect saved_order(2) == [1, 8, 4, 5, 2, 7, 3, 6]
  expect file_text("major.bracket.txt").count("(rematch)") == 2
}

test "a draft that doesn't say whether its lines are kept opens as one whose lines aren't" {
  Fs.files["cup.draft.json"] = concat([
    `{"seeding":["Foxes","Owls","Bears","Wolves"],"draft":{"bracket":{"slots":[0,3,1,2],`,
    `"places":[0,2,3,1],"locked":[],"granted_byes":[]},"policy":{"early_rounds":1,"top_seeds":2}}}`,
  ])
  expect run_with_keys("e") == 0 and file_text("cup.bracket.txt").contains("None. Every team")
}

test "a draft that only has settings follows standard seeding through a correction and back" {
  use_major(advance: 2)
  expect run_with_keys("t") == 0
  use_major(advance: 2, wrong_points)
  expect run_with_keys("") == 0 and saved_order(2) == [1, 8, 4, 5, 2, 7, 3, 6]
  use_major(advance: 2)
  expect run_with_keys("") == 0 and saved_order(2) == [1, 8, 4, 5, 2, 7, 3, 6]
}

test "standings in which only some teams have a group are refused, even if the rest don't advance" {
  (blanked, line) = each(
    (
      ["A,2", "A,3", "A,4", "B,2", "B,3", "B,4", "C,2", "C,3", "C,4", "D,2", "D,3", "D,4"],
      "line 3: Red Kraken",
    ),
    (["D,4"], "line 17: Spawn Point"),
  )
  use_major(advance: 2, blanked.map(cells => (cells, cells[1..])))
  expect run_with_keys("l") == 1 and not Fs.files.has("major.draft.json")
  expect Log.lines == [
    "seeder: major.csv: {line} has no group, though other teams have one. A team from no group, such as an invited one, can be given a group of its own",
  ]
}

test "an invited team can have a group of its own" {
  use_major(advance: 2, [("Spawn Point,", "Guest Stars,Invited,1,0,1900\nSpawn Point,")])
  expect run_with_keys("le") == 0 and saved_order(2).size == 9
  expect file_text("major.bracket.txt").contains("Guest Stars (5)")
}

test "standings with no groups at all open with no flags" {
  use_major(advance: 2, [(",A,", ",,"), (",B,", ",,"), (",C,", ",,"), (",D,", ",,")])
  expect screen_after("l").contains("No early meetings") and saved_order(2).size == 8
}

test "a stray space in a group's name doesn't hide a rematch" {
  use_major(advance: 2, [
    ("Neon Tigers,B", "Neon Tigers,Group\u{a0}B"),
    ("Void Runners,C", "Void Runners,Group  C"),
    (",A,", ",Group A,"),
    (",B,", ",Group B,"),
    (",C,", ",Group C,"),
    (",D,", ",Group D,"),
  ])
  expect run_with_keys("e") == 0
  expect file_text("major.bracket.txt").contains("""
    Remains: Iron Wolves v Neon Tigers in the quarterfinals (rematch)
    Remains: Solar Flare v Void Runners in the quarterfinals (rematch)
    """)
}

// With so few groups and places, ties and gaps are common.
type GroupNumber = Int where 0 <= it <= 2
type FinishingPlace = Int where 1 <= it <= 4
type Limit = Int where 1 <= it <= 7

fn refusal(files: Files, advance: Int?) -> Text? {
  _ = files.open(advance) catch e { return e.message }
  none
}

test "every refusal of a draft that some --advance opens names the first that does" (
  rows: [(GroupNumber, FinishingPlace); 6],
  has_groups: Bool,
  in_draft: [Bool; 6],
  made_with: Limit?,
) {
  run_as_written()
  teams = teams_in_groups(6, 1)
  var table = "team,group,place,rating\n"
  for row, (group, finishing_place) in rows {
    table.add("T{row + 1},{if has_groups { "G{group}" } else { "" }},{finishing_place},0\n")
  }

  // The draft has the teams down to some place, or else any of them.
  drafted = List
    .filled_by(6, row => row)
    .filter(row => if made_with is some(last) { rows[row].1 <= last } else { in_draft[row] })
    .map(row => teams[row])
  if drafted.size < 2 { return }
  Fs.files["cup.csv"] = table.into_bytes()
  files = Files { standings: "cup.csv", draft: "work", export: "final" }
  files.write_draft(Editor(drafted, Draft.standard(drafted.size)))

  limits: List<Int?> = [none, 1, 2, 3, 4, 5, 6, 7]
  refusals = limits.map(limit => refusal(files, limit))
  advice = refusals.find(none).map(at => {
    if limits[at] is some(last) { "opens with --advance {last}" } else { "opens without --advance" }
  })

  for message in refusals.filter_map(found => found) {
    if advice is some(expected) {
      expect message.ends_with(expected) and not message.contains("remove")
    } else {
      expect not message.contains("opens")
    }
  }
}

test "keys that change nothing say why and write no draft, and q closes the list of keys first" {
  use_major(advance: 3)
  expect screen_after("\x1b[Bl").contains("A bye can't be locked.")
  expect screen_after("\x1b[Blr").contains("There's nothing to redo.")

  // Had the first q quit, the e wouldn't have exported.
  expect not screen_after("\x1b[Blr?qe").contains("Undo and redo")
  expect Fs.files.has("major.bracket.txt") and not Fs.files.has("major.draft.json")
}

test "her own swaps don't give up lines that a correction has made standard" {
  repair_and_miscorrect()
  swap = "{go_to(1)} {go_to(3)} "
  screen = screen_after(swap)
  expect shows_on_line(screen, 2, "Red Kraken") and saved_order(2) == [1, 5, 4, 8, 2, 7, 3, 6]
  expect run_with_keys(swap) == 0 and saved_order(2) == [1, 8, 4, 5, 2, 7, 3, 6]

  use_major(advance: 2)
  expect run_with_keys("") == 0 and saved_order(2) == [1, 8, 4, 5, 2, 6, 3, 7]
}

test "a draft in use, or a mistake in the standings, is refused with no advice on --advance" {
  use_major(advance: 2)
  expect run_with_keys("a\r") == 0
  first_run = Files { standings: "major.csv", draft: "major.draft.json", export: "final" }.open(2)
  use_major(advance: 3)
  expect main() == 1
  _ = take first_run

  use_major(advance: 3, [("1910", "high")])
  expect main() == 1

  use_major(advance: 2, [("Glass Cannon,B,3", "Glass Cannon,B,2")])
  Fs.files["major.draft.json"].truncate(50)
  expect main() == 1
  expect Log.lines == [
    "seeder: ./major.draft.json is in use by another run",
    "seeder: major.csv: line 2: rating must be a number",
    "seeder: major.csv: with --advance 2, group B would send 3 teams: Iron Wolves, Neon Tigers, Glass Cannon",
  ]
}

test "a damaged draft gets no advice, and is called damaged only if it has the right teams" {
  use_major(advance: 2)
  expect run_with_keys("a\r") == 0
  damaged = file_text("major.draft.json").replace(`"top_seeds":4`, `"top_seeds":3`)
  Fs.files["major.draft.json"] = damaged.into_bytes()
  (advance, problem) = each((2, "is damaged"), (3, "is for other teams"))
  use_major(advance: advance)
  expect main() == 1
    and Log.lines == [
      "seeder: ./major.draft.json {problem}. To start again, remove it or name another with --draft",
    ]
}

test "tabs give the same export as commas, and 1.910 between them is less than 2" {
  use_major(advance: 2)
  expect run_with_keys("e") == 0
  with_commas = file_text("major.bracket.txt")
  Fs.files["major.bracket.txt"] = []
  use_major(advance: 2, [(",", "\t")])
  expect run_with_keys("e") == 0 and file_text("major.bracket.txt") == with_commas

  use_major(advance: 2, [(",", "\t"), ("1910", "1.910")])
  expect run_with_keys("e") == 0
  expect file_text("major.bracket.txt").words().list().join(" ").contains("Night Owls (1) A 1.91 ")
}
