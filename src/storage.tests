// This runs the whole program on a simulated machine, under its limits.
import server/scenarios { power_loss, read_file, set_disk_fault, start_command, wait, write_file }
import ./main as program

const four_teams = "team,group,place,rating\nOwls,A,1,9\nFoxes,B,1,8\nBears,B,2,7\nWolves,A,2,6"

fn open_window(arguments: Str) -> scenarios.HostProcess {
  window = start_command(arguments, has_terminal: true)
  wait(1s)
  window
}

fn has_screen(window: scenarios.HostProcess) -> Bool { window.terminal_output().contains("\x1b[") }
fn messages(window: scenarios.HostProcess) -> Text { window.stderr() + window.terminal_output() }

test "a swap made while the disk was failing is saved later, and outlasts a power loss"
    with scenarios {
  scenarios.run(program.main, autostart: false, () => {
    write_file("cup.csv", four_teams)
    first = start_command("cup.csv", has_terminal: true)
    wait(1s)
    set_disk_fault(each(:full, :error))
    first.type_text("s\r")
    wait(1s)
    set_disk_fault(:ok)
    wait(1s)
    power_loss()

    second = start_command("cup.csv", has_terminal: true)
    wait(1s)
    second.type_text("eq")
    expect second.wait_for_exit(1s) == 0
    expect read_file("cup.bracket.txt") is some(text) and text.contains("1. Wolves (4) ↔ Bears (3)")
  })
}

test "a second run on a draft is refused until the first has ended, even with nothing saved"
    with scenarios {
  scenarios.run(program.main, autostart: false, () => {
    write_file("cup.csv", four_teams)
    first = open_window("cup.csv")
    second = open_window("cup.csv")
    expect second.exit_code() == 1 and not has_screen(second)
    expect messages(second).contains("seeder: ./cup.draft.json is in use by another run")
    expect has_screen(open_window("cup.csv --draft other.json"))

    first.signal(each(:kill, :term, :hup))
    wait(1s)
    third = open_window("cup.csv")
    third.type_text("eq")
    expect third.wait_for_exit(1s) == 0
    expect read_file("cup.bracket.txt") is some(text) and text.contains("None. Every team")
  })
}
