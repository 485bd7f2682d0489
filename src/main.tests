// Starting, saving and quitting. The other runs of main are in main_*.tests, by subject.
import ./samples { four_teams }

with main

test "q quits, and the terminal is put back" {
  // If the q were lost, the program would rightly keep running.
  run_as_written()
  Stdin.after(2s, "q")
  expect main() == 0 and Terminal.mode is :normal
  expect Stdout.out.contains("Owls")
}

test "Ctrl-C isn't a success" {
  run_as_written()
  Stdin.after(1s, "\x03")
  expect main() == 130
}

test "the terminal is put back after SIGTERM" {
  run_as_written()  // If the signal were lost, the program would rightly keep running.
  Signals.after(1s, :term)
  _ = main()
  expect Terminal.mode is :normal and Signals.exit_signal == :term
}

test "it says so if there's no terminal" {
  Terminal.attached = false
  expect main() == 1 and Log.lines.any(line => line.contains("can't use the terminal"))
}

test "a wrong option or a missing file is reported" {
  Env.arguments = ["cup.csv", "--advance", "0"]
  expect main() == 2
  Env.arguments = ["other.csv"]
  expect main() == 1 and Log.lines.last() == "seeder: other.csv: no such file or folder"
}

test "the files are named after the standings, and go in the current folder" {
  Fs.files["events/cup.2027.csv"] = copy four_teams.bytes
  Env.arguments = ["events/cup.2027.csv"]
  expect run_with_keys("le") == 0
  expect Fs.files.has("cup.2027.draft.json") and Fs.files.has("cup.2027.bracket.txt")
}

test "--draft and --out choose other files, and an export replaces the last one" {
  Env.arguments = ["cup.csv", "--draft", "work", "--out", "final"]
  expect run_with_keys("es\r") == 0 and file_text("final").contains("None. Every team")
  expect run_with_keys("e") == 0 and file_text("final").contains("1. Wolves (4) ↔ Bears (3)")
  expect Fs.files.keys().sorted() == ["cup.csv", "final", "work"]
}

test "keys that change nothing say why and write no draft, and q closes the list of keys first" {
  use_major(advance: 3)
  expect screen_after("\x1b[Bl").contains("A bye can't be locked.")
  expect screen_after("\x1b[Blr").contains("There's nothing to redo.")

  // Had the first q quit, the e wouldn't have exported.
  expect not screen_after("\x1b[Blr?qe").contains("Undo and redo")
  expect Fs.files.has("major.bracket.txt") and not Fs.files.has("major.draft.json")
}

test "swaps, locks and the policy are there in the next run" {
  expect run_with_keys("s\rlt") == 0 and run_with_keys("Re") == 0
  expect file_text("cup.bracket.txt").contains("1. Wolves (4) ↔ Bears (3)")
  expect file_text("cup.bracket.txt").contains("crowding of the top 2")
}

test "every policy that the keys can choose is read back" {
  team_count = each(2, 3, 9)
  rows = List.filled_by(team_count, seed => "T{seed},,{seed + 1},0\n").join("")
  Fs.files["cup.csv"] = concat(["team,group,place,rating\n", rows])
  for keys in ["l", "t", "t", "t", "++++", "----"] { expect run_with_keys(keys) == 0 }
}

test "a draw is there in the next run" {
  use_major(advance: none)
  for _ in 0..4 { Random.below.answer_next(0) }
  expect screen_after("{go_to(7)}dur").contains("A draw for place 3 that moved")
  expect saved_order(none) == [1, 16, 8, 10, 4, 13, 5, 9, 2, 15, 7, 11, 3, 14, 6, 12]
  expect row_of_line(screen_after(""), 15).contains("12 Pixel Storm")
}

test "a swap is saved even if a signal comes right after it" {
  run_as_written()
  Stdin.after(1s, "s\r")
  Signals.after(1010ms, each(:term, :hup))
  _ = main()
  expect file_text("cup.draft.json").contains(`"slots":[0,2,1,3]`)
}

test "a save that fails is reported on the screen and at the end" {
  Fs.free_bytes = 0
  expect run_with_keys("l") == 1 and Stdout.out.contains("Not saved")
  expect Log.lines.any(line => line.contains("weren't saved"))
}

test "an undo is saved, even after a save that failed but reached the disk" {
  run_as_written()
  files = Files { standings: "cup.csv", draft: "work", export: "final" }
  opened = files.open(none)
  var state = State { saved: opened.editor.draft, app: App { editor: opened.editor } }
  state.app.toggle_lock()
  files.write_draft(state.app.editor)  // This stands for the part of the save that worked.
  Fs.free_bytes = 0
  expect save_changes(edit state, files) fails _

  Fs.free_bytes = 1 << 20
  state.app.undo()
  save_changes(edit state, files)
  _ = take opened
  expect files.open(none).editor.draft == Draft.standard(4)
}
