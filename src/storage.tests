// This runs the whole program on a simulated machine, under its limits.
import server/scenarios { power_loss, read_file, set_disk_fault, start_command, wait, write_file }
import ./main as program

const four_teams = "team,group,place,rating\nOwls,A,1,9\nFoxes,B,1,8\nBears,B,2,7\nWolves,A,2,6"

test "a swap made while the disk was failing is saved later, and outlasts a power loss"
    with scenarios {
  scenarios.run(program.main, autostart: false, () => {
    write_file("cup.csv", four_teams)
    first = start_command("cup.csv", has_terminal: true)
    wait(1s)
    set_disk_fault(each(:full, :error))
    first.type_text("s\r")
    wait(1s)
    set_disk_fault(:ok)
    wait(1s)
    power_loss()

    second = start_command("cup.csv", has_terminal: true)
    wait(1s)
    second.type_text("eq")
    expect second.wait_for_exit(1s) == 0
    expect read_file("cup.bracket.txt") is some(text) and text.contains("1. Wolves (4) ↔ Bears (3)")
  })
}
