// These tests run the real main on a fake terminal. Time is simulated, so waiting takes no time.
import sockets { FakeSignals }
import system { FakeDisk, FakeEnv, FakeLog, FakeStdin, FakeStdout }
import unix { FakeTerminal }

const four_teams = """
  team,group,place,rating
  Owls,A,1,1900
  Foxes,B,1,1800
  Bears,B,2,1700
  Wolves,A,2,1600
  """

fn disk_with_standings() -> FakeDisk {
  var disk = FakeDisk.new()
  disk.files["cup.csv"] = copy four_teams.bytes
  disk
}

with Env = FakeEnv { vars: Map(), arguments: ["cup.csv"] },
  Fs, Disk, FileInfo, FileControl = disk_with_standings(),
  Log = FakeLog.new(),
  Signals = FakeSignals.new(),
  Stdin = FakeStdin { input: [], stays_open: true },
  Stdout, Console = FakeStdout.new(),
  Terminal = FakeTerminal.new()

test "q quits, and the terminal is put back" {
  // If the q were lost, the program would rightly keep running.
  run_as_written()
  Stdin.after(2s, "q")
  expect main() == 0 and Terminal.mode is :normal
  expect Stdout.out.contains("Owls")
}

test "Ctrl-C isn't a success" {
  run_as_written()
  Stdin.after(1s, "\x03")
  expect main() == 130
}

test "the terminal is put back after SIGTERM" {
  run_as_written()  // If the signal were lost, the program would rightly keep running.
  Signals.after(1s, :term)
  _ = main()
  expect Terminal.mode is :normal and Signals.exit_signal == :term
}

test "it says so if there's no terminal" {
  Terminal.attached = false
  expect main() == 1 and Log.lines.any(line => line.contains("can't use the terminal"))
}

test "a mistake in the standings is reported before the screen opens" {
  Fs.files["cup.csv"] = four_teams.replace("1800", "high").into_bytes()
  expect main() == 1 and Log.lines == ["seeder: cup.csv: line 3: rating must be a number"]
}

fn file_text(name: Str) -> Text { Fs.files[name].utf8_lossy() }

// Runs the program, types the keys, and quits a little later.
fn run_with_keys(keys: Str) -> u8 {
  run_as_written()
  Stdin.after(1s, keys)
  Stdin.after(2s, "q")
  main()
}

test "e exports the bracket as it stands" {
  expect run_with_keys("s\re") == 0 and Stdout.out.contains("Exported")
  expect file_text("cup.bracket.txt").contains("1. Wolves (4) ↔ Bears (3)")
}

test "the export never replaces the standings" {
  Env.arguments = ["cup.csv", "--out", "./cup.csv"]
  expect run_with_keys("e") == 0 and Stdout.out.contains("Not exported")
  expect file_text("cup.csv") == four_teams
}

test "an export that fails says so" {
  Fs.free_bytes = 0
  expect run_with_keys("e") == 0 and Stdout.out.contains("Not exported")
}
