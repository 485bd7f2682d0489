// This runs the whole program on a simulated machine, under its limits.
import file_details
import extra/tui
import server/scenarios { power_loss, read_file, set_disk_fault, start_command, wait, write_file }
import ./main as program
import ./samples { four_teams }

fn open_window(arguments: Str) -> scenarios.HostProcess {
  window = start_command(arguments, has_terminal: true)
  wait(1s)
  window
}

fn has_screen(window: scenarios.HostProcess) -> Bool { window.terminal_output().contains("\x1b[") }
fn messages(window: scenarios.HostProcess) -> Text { window.stderr() + window.terminal_output() }

test "a swap made while the disk was failing is saved later, and outlasts a power loss"
    with scenarios {
  scenarios.run(program.main, autostart: false, () => {
    write_file("cup.csv", four_teams)
    first = start_command("cup.csv", has_terminal: true)
    wait(1s)
    set_disk_fault(each(:full, :error))
    first.type_text("s\r")
    wait(1s)
    set_disk_fault(:ok)
    wait(1s)
    power_loss()

    second = start_command("cup.csv", has_terminal: true)
    wait(1s)
    second.type_text("eq")
    expect second.wait_for_exit(1s) == 0
    expect read_file("cup.bracket.txt") is some(text) and text.contains("1. Wolves (4) ↔ Bears (3)")
  })
}

test "a second run on a draft is refused until the first has ended, even with nothing saved"
    with scenarios {
  scenarios.run(program.main, autostart: false, () => {
    write_file("cup.csv", four_teams)
    first = open_window("cup.csv")
    second = open_window("cup.csv")
    expect second.exit_code() == 1 and not has_screen(second)
    expect messages(second).contains("seeder: ./cup.draft.json is in use by another run")
    expect has_screen(open_window("cup.csv --draft other.json"))

    first.signal(each(:kill, :term, :hup))
    wait(1s)
    third = open_window("cup.csv")
    third.type_text("eq")
    expect third.wait_for_exit(1s) == 0
    expect read_file("cup.bracket.txt") is some(text) and text.contains("None. Every team")
  })
}

test "no other run changes an open draft, by any name, whether it saves or exports" with scenarios {
  scenarios.run(program.main, autostart: false, () => {
    write_file("cup.csv", four_teams)
    write_file("events/notes", "")
    scenarios.main_host().edit_disk(disk => with Fs, Disk, FileInfo, FileControl = edit disk {
      file_details.make_symlink("events", "shortcut")
      file_details.make_symlink("work", "events/link")
      file_details.make_symlink("events/link", "chain")
    })

    first = open_window("cup.csv --draft events/work")
    first.type_text(each("", "s\r"))
    wait(1s)
    saved = read_file("events/work")

    name = each("events/work", "./events/../events/work", "shortcut/work", "events/link", "chain")
    second = open_window("cup.csv {each("--draft", "--out")} {name}")
    if has_screen(second) { second.type_text("le") }
    wait(1s)
    expect read_file("events/work") == saved and messages(second).contains("another")

    first.type_text("tq")
    expect first.wait_for_exit(1s) == 0 and read_file("events/work") != saved
  })
}

test "of several runs that start together, one opens each draft" with scenarios {
  scenarios.run(program.main, autostart: false, () => {
    write_file("events/cup.csv", four_teams)
    groups = ["work", "Work", "events/work"].map(draft => List.filled_by(3, _ => {
      start_command("events/cup.csv --draft {draft}", has_terminal: true)
    }))

    wait(1s)
    for windows in groups {
      expect windows.count(window => has_screen(window)) == 1
      expect windows.count(window => window.exit_code() == 1) == 2
    }
  })
}

test "new seeds are saved soon after the opening, but not before she has answered" with scenarios {
  scenarios.run(program.main, autostart: false, () => {
    three_teams = four_teams.replace("\nWolves,A,2,1600", "")
    write_file("cup.csv", three_teams)
    open_window("cup.csv").type_text("lq")
    wait(1s)
    saved = read_file("cup.draft.json")

    write_file("cup.csv", three_teams.replace("Foxes,B,1,1800", "Foxes,B,1,2000"))
    window = open_window("cup.csv")
    agrees = each(false, true)
    if agrees { window.type_text("y") }
    wait(1s)
    window.signal(each(:kill, :hup))
    wait(1s)
    expect (read_file("cup.draft.json") != saved) == agrees
  })
}

// Returns what the screen shows of the draft: each line with its lock, and the settings for flags.
fn shown_draft(window: scenarios.HostProcess) -> List<Text> {
  var pane = tui.Pane.new(80, 24, 0)
  _ = pane.push(window.terminal_output().bytes)
  rows = pane.frame(0).text().lines().map(row => Text(row))
  lines = [3, 5, 7, 9].map(row => rows[row].char_list()[2..14].map(char => "{char}").join(""))
  lines + [rows[2]]
}

const edits = [
  "d", "l", "t", "+", "-", "s\r", "a\r", " \x1b[B ", "\x1b[A", "u", "r", "R", "e", "4u1",
]

// A kill stands for any ending that leaves the program no time to save, whatever it's doing.
test "whatever the screen has shown is there in the next run, even after a kill" (choices: [u8; 4])
    with scenarios {
  scenarios.run(program.main, autostart: false, () => {
    write_file("cup.csv", four_teams)
    var window = open_window("cup.csv")
    for index, choice in choices {
      // Generated numbers lean toward 0, so the index spreads them over the keys.
      drawn = window.terminal_output().size
      window.type_text(edits[(Int(choice) + 5 * index) % edits.size])
      for _ in 0..20 {
        if window.terminal_output().size == drawn { wait(1ms) }
      }

      shown = shown_draft(window)
      if index % 2 == 0 { continue }
      window.signal(:kill)
      wait(1s)
      window = open_window("cup.csv")
      expect shown_draft(window) == shown
    }
  })
}
