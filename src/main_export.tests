// Writing the export, and the files that it must never replace.
import file_details
import ./draft { Draft }
import ./main { file_text, run_with_keys, use_major }
import ./samples { four_teams }
import ./storage { Files }

with main

const readme: [u8] = embed "../README.md"

// Returns what README.md has between these two marks.
fn in_readme(start: Str, end: Str) -> Text {
  text = readme.utf8_lossy()
  rest = text.cut_text(start).1 else panic("README.md has no {start}")
  rest.cut_text(end).0
}

test "the example in README.md gives the export that it shows" {
  Fs.files["cup.csv"] = in_readme("<<END\n", "END").into_bytes()
  expect run_with_keys("a\re") == 0
  expect file_text("cup.bracket.txt").starts_with(in_readme("```text\n", "```"))
}

test "e exports the bracket as it stands" {
  expect run_with_keys("s\re") == 0 and Stdout.out.contains("Exported")
  expect file_text("cup.bracket.txt").contains("1. Wolves (4) ↔ Bears (3)")
}

test "a repair is saved and exported only after Enter, and its departure says why" {
  use_major(advance: 2)
  expect run_with_keys("ae") == 0 and not Fs.files.has("major.draft.json")
  expect file_text("major.bracket.txt").contains("None. Every team")

  expect run_with_keys("a\r") == 0 and run_with_keys("e") == 0
  expect not file_text("major.bracket.txt").contains("\n2. ")
  expect file_text("major.bracket.txt").contains("""
    1. Neon Tigers (7) ↔ Void Runners (6)
       Removes: Iron Wolves v Neon Tigers in the quarterfinals (rematch)
       Removes: Solar Flare v Void Runners in the quarterfinals (rematch)
    """)
}

test "an export that fails says so" {
  Fs.free_bytes = 0
  expect run_with_keys("e") == 0 and Stdout.out.contains("Not exported")
}

test "the export never replaces the standings" {
  Env.arguments = ["cup.csv", "--out", "./cup.csv"]
  expect run_with_keys("e") == 0 and Stdout.out.contains("Not exported")
  expect file_text("cup.csv") == four_teams
}

test "the export never takes the draft's name, even before there is a draft" {
  Env.arguments = ["cup.csv", "--out", each("cup.draft.json", "./cup.draft.json")]
  if each(false, true) { expect run_with_keys("l") == 0 }
  expect run_with_keys("e") == 0 and Stdout.out.contains("Not exported")
  expect run_with_keys("") == 0
}

test "the export doesn't reach a missing draft through a link" {
  file_details.make_symlink("cup.draft.json", "final")
  Env.arguments = ["cup.csv", "--out", "final"]
  expect run_with_keys("e") == 0 and Stdout.out.contains("Not exported")
  expect run_with_keys("") == 0
}

test "no link between the export and another file costs that file, or passes for an export" {
  links: List<(Path, Path)> = [("work", "final"), ("final", "work"), ("cup.csv", "final")]
  (target, link) = links[each(0..3)]
  file_details.make_symlink(target, "between")
  file_details.make_symlink(if each(true, false) { target } else { "between" }, link)
  Env.arguments = ["cup.csv", "--draft", "work", "--out", "final"]
  has_lock = each(false, true)
  if has_lock { expect run_with_keys("l") == 0 }

  expect run_with_keys(each("e", "teu")) == 0 and not Stdout.out.contains("Exported")
  expect file_text("cup.csv") == four_teams

  var expected = Draft.standard(4)
  if has_lock { expected.bracket.toggle_lock(0) }
  files = Files { standings: "cup.csv", draft: "work", export: "final" }
  expect files.open(none).editor.draft == expected
}
