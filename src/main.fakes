// A fake terminal and disk, on which main.tests and main_*.tests run the real main. Time is
// simulated, so waiting takes no time. Unless a test says otherwise, the standings are cup.csv.
import sockets { FakeSignals }
import system { FakeDisk, FakeEnv, FakeLog, FakeStdin, FakeStdout }
import unix { FakeMachine, FakeTerminal }
import extra/tui
import ./samples { four_teams, major_csv }

fn disk_with_standings() -> FakeDisk {
  var disk = FakeDisk.new()
  disk.files["cup.csv"] = copy four_teams.bytes
  disk
}

with Env = FakeEnv { vars: Map(), arguments: ["cup.csv"] },
  Fs, Disk, FileInfo, FileControl = disk_with_standings(),
  Log = FakeLog.new(),
  Machine = FakeMachine.new(),
  Signals = FakeSignals.new(),
  Stdin = FakeStdin { input: [], stays_open: true },
  Stdout, Console = FakeStdout.new(),
  Terminal = FakeTerminal.new()

// These make Lunar Foxes the winner of group D, in place of Polar Bytes.
pub const new_winner_of_d = [
  ("Polar Bytes,D,1,6", "Polar Bytes,D,2,5"),
  ("Lunar Foxes,D,2,5", "Lunar Foxes,D,1,6"),
]

// Makes the example the standings of the next runs, after replacing each first text with its
// second.
pub fn use_major(advance: Int?, corrections: [(Str, Str)] = []) {
  var text = major_csv.utf8_lossy()
  for (was, now) in corrections { text = text.replace(was, now) }
  Fs.files["major.csv"] = text.into_bytes()
  Env.arguments = ["major.csv"]
  if advance is some(count) { Env.arguments.append(["--advance", "{count}"]) }
}

// Runs the program, types the keys, and quits a little later.
pub fn run_with_keys(keys: Str) -> u8 {
  run_as_written()
  Stdin.after(1s, keys)
  Stdin.after(2s, "q")
  main()
}

// Runs the program as run_with_keys does, and returns the last screen that it drew.
pub fn screen_after(keys: Str) -> Text {
  start = Stdout.out.size
  expect run_with_keys(keys) == 0
  (drawing, _) = Stdout.out[start..].cut_bytes("\x1b[?1049l")
  var pane = tui.Pane.new(80, 24, 0)
  _ = pane.push(drawing)
  pane.frame(0).text()
}

pub fn go_to(line: Size) -> Text { "\x1b[H" + "\x1b[B".repeat(line) }

// Returns the row that shows this line of a bracket of sixteen.
pub fn row_of_line(screen: Str, line: Size) -> Text { screen.lines()[3 + line] }

pub fn file_text(name: Str) -> Text { Fs.files[name].utf8_lossy() }

// Returns the seeds of the example's saved draft, from the top and counted from 1.
pub fn saved_order(advance: Int?) -> List<Int> {
  files = Files { standings: "major.csv", draft: "major.draft.json", export: "final" }
  files.open(advance).editor.draft.bracket.slots.filter_map(slot => slot.map(team => team + 1))
}

// Swaps Pixel Storm with Glass Cannon, and locks Glass Cannon.
pub fn arrange_major() {
  use_major(advance: 3)
  expect run_with_keys("{go_to(11)} {go_to(7)} l") == 0
}
