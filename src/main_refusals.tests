// The drafts that a run refuses to open, and its advice on --advance.
import unix
import ./draft { Draft }
import ./editor { Editor }
import ./main { arrange_major, file_text, run_with_keys, use_major }
import ./samples { four_teams, teams_in_groups }
import ./storage { Files }

with main

// With so few groups and places, ties and gaps are common.
type GroupNumber = Int where 0 <= it <= 2
type FinishingPlace = Int where 1 <= it <= 4
type Limit = Int where 1 <= it <= 7

fn refusal(files: Files, advance: Int?) -> Text? {
  _ = files.open(advance) catch e { return e.message }
  none
}

test "on a Mac, other capitals name the same draft" {
  Machine.system_info = unix.System { name: "macOS", version: "15" }
  Fs.ignores_case = true
  _opened = Files { standings: "cup.csv", draft: "CUP.draft.json", export: "final" }.open(none)
  expect run_with_keys("") == 1 and Log.lines[0].contains("is in use")
}

test "a draft in a missing folder can't be reserved, so it's refused" {
  Env.arguments = ["cup.csv", "--draft", "nowhere/work"]
  expect main.main() == 1 and Log.lines == ["seeder: nowhere/work: no such file or folder"]
}

test "the standings aren't called a damaged draft" {
  Env.arguments = ["cup.csv", "--draft", "./cup.csv"]
  expect main.main() == 1
  expect Log.lines == ["seeder: ./cup.csv has the standings, so name another file with --draft"]
}

test "a draft that can't be read isn't taken for a missing one" {
  Fs.files["cup.draft.json/notes"] = []
  expect run_with_keys("") == 1 and Log.lines[0].contains("cup.draft.json")
}

test "a draft that breaks a rule is refused, and left alone" {
  expect run_with_keys("s\r") == 0
  (sound, broken) = each(
    (`"slots":[0,2,1,3]`, `"slots":[0,2,2,3]`),
    (`"granted_byes":[]`, `"granted_byes":[9]`),
    (`"early_rounds":1`, `"early_rounds":7`),
    (`"early_rounds":1`, `"early_rounds":2`),
    (`"top_seeds":4`, `"top_seeds":1`),
    (`"top_seeds":4`, `"top_seeds":3`),
    (`"top_seeds":4`, `"top_seeds":8`),
    (`"locked":[]`, `"locked":[4]`),
    (`"locked":[]`, `"lockex":[1]`),
    (`"slots":[0,2,1,3],"places":[0,2,1,3]`, `"slots":[0,null,1,2],"places":[0,2,3]`),
    ("}}}", ""),
  )
  damaged = file_text("cup.draft.json").replace(sound, broken)
  Fs.files["cup.draft.json"] = copy damaged.bytes
  expect run_with_keys("l") == 1 and Log.lines[0].contains("is damaged")
  expect file_text("cup.draft.json") == damaged
}

test "the refusal of a bracket that breaks a rule names the draft's own keys" {
  (bracket, keys) = each(
    (`"slots":[0,null,1],"places":[0,2,3]`, `"slots" and "places"`),
    (`"slots":[0,1,2,3,4,5],"places":[0,1,2,3,4,5]`, `"slots"`),
    (`"slots":[0,null,1,2],"places":[0,3,2]`, `"slots" and "places"`),
    (`"slots":[0,0,1,2],"places":[0,2,3]`, `"slots" and "places"`),
    (`"slots":[0,1,2,3,4,null,null,null],"places":[0,1,2,3,4]`, `"slots"`),
    (`"slots":[2,null,1,0],"places":[3,2,0]`, `"slots", "places" and "granted_byes"`),
    (`"slots":[0,1],"places":[0,1],"granted_byes":[0]`, `"slots", "places" and "granted_byes"`),
    (`"slots":[0,1],"places":[0,1],"locked":[2]`, `"places" and "locked"`),
  )
  Fs.files["cup.draft.json"] = concat([`{"seeding":[],"draft":{"bracket":{`, bracket, `}}}`])
  expect main.main() == 1
    and Log.lines[0].contains("is damaged (\"draft.bracket\": breaks a rule on {keys}). ")
}

test "a draft is refused if it hides an override, or records an earned bye as one" {
  Fs.files["cup.csv"] = four_teams.replace("Wolves,A,2,1600", "").into_bytes()
  (keys, sound, broken) = each(
    ("l", `"granted_byes":[]`, `"granted_byes":[0]`),
    (" \x1b[F y", `"granted_byes":[2]`, `"granted_byes":[]`),
  )
  expect run_with_keys(keys) == 0 and run_with_keys("") == 0
  Fs.files["cup.draft.json"] = file_text("cup.draft.json").replace(sound, broken).into_bytes()
  expect run_with_keys("") == 1 and Log.lines[0].contains("is damaged")
}

test "a draft for other teams is refused, and left alone" {
  arrange_major()
  saved = file_text("major.draft.json")
  use_major(advance: each(2, 3, 4), [
    each(("Rush Hour", "Rush Minute"), ("Night Owls", "Day Owls")),
  ])
  expect run_with_keys("") == 1
    and Log.lines == [
      "seeder: ./major.draft.json is for other teams. To start again, remove it or name another with --draft",
    ]
  expect file_text("major.draft.json") == saved
}

test "a draft that's run with the wrong --advance says which opens it, and is left alone" {
  cases: List<(Int?, Int?, Str)> = [
    (2, none, "with --advance 2"),
    (2, 3, "with --advance 2"),
    (3, 2, "with --advance 3"),
    (3, 4, "with --advance 3"),
    (none, 2, "without --advance"),
    (4, 2, "without --advance"),
  ]
  (made_with, run_with, advice) = cases[each(0..6)]
  use_major(advance: made_with)
  expect run_with_keys("a\r") == 0
  saved = file_text("major.draft.json")

  use_major(advance: run_with)
  expect run_with_keys("") == 1
    and Log.lines
      == ["seeder: ./major.draft.json has a different number of teams. The draft opens {advice}"]
  expect file_text("major.draft.json") == saved
}

test "the --advance that's named is one that a tie doesn't refuse" {
  tie = [
    ("Glass Cannon,B,3", "Glass Cannon,B,2"),
    (",3,3,", ",4,3,"),
    ("Rush Hour,D,3", "Rush Hour,D,4"),
  ]
  use_major(advance: 3, tie)
  expect run_with_keys("l") == 0
  use_major(advance: each(none, 2), tie)
  expect run_with_keys("") == 1 and Log.lines[0].ends_with(". The draft opens with --advance 3")
}

test "every refusal of a draft that some --advance opens names the first that does" (
  rows: [(GroupNumber, FinishingPlace); 6],
  has_groups: Bool,
  in_draft: [Bool; 6],
  made_with: Limit?,
) {
  run_as_written()
  teams = teams_in_groups(6, 1)
  var table = "team,group,place,rating\n"
  for row, (group, finishing_place) in rows {
    table.add("T{row + 1},{if has_groups { "G{group}" } else { "" }},{finishing_place},0\n")
  }

  // The draft has the teams down to some place, or else any of them.
  drafted = List
    .filled_by(6, row => row)
    .filter(row => if made_with is some(last) { rows[row].1 <= last } else { in_draft[row] })
    .map(row => teams[row])
  if drafted.size < 2 { return }
  Fs.files["cup.csv"] = table.into_bytes()
  files = Files { standings: "cup.csv", draft: "work", export: "final" }
  files.write_draft(Editor(drafted, Draft.standard(drafted.size)))

  limits: List<Int?> = [none, 1, 2, 3, 4, 5, 6, 7]
  refusals = limits.map(limit => refusal(files, limit))
  advice = refusals.find(none).map(at => {
    if limits[at] is some(last) { "opens with --advance {last}" } else { "opens without --advance" }
  })

  for message in refusals.filter_map(found => found) {
    if advice is some(expected) {
      expect message.ends_with(expected) and not message.contains("remove")
    } else {
      expect not message.contains("opens")
    }
  }
}

test "a draft in use, or a mistake in the standings, is refused with no advice on --advance" {
  use_major(advance: 2)
  expect run_with_keys("a\r") == 0
  first_run = Files { standings: "major.csv", draft: "major.draft.json", export: "final" }.open(2)
  use_major(advance: 3)
  expect main.main() == 1
  _ = take first_run

  use_major(advance: 3, [("1910", "high")])
  expect main.main() == 1

  use_major(advance: 2, [("Glass Cannon,B,3", "Glass Cannon,B,2")])
  Fs.files["major.draft.json"].truncate(50)
  expect main.main() == 1
  expect Log.lines == [
    "seeder: ./major.draft.json is in use by another run",
    "seeder: major.csv: line 2: rating must be a number",
    "seeder: major.csv: with --advance 2, group B would send 3 teams: Iron Wolves, Neon Tigers, Glass Cannon",
  ]
}

test "a damaged draft gets no advice, and is called damaged only if it has the right teams" {
  use_major(advance: 2)
  expect run_with_keys("a\r") == 0
  damaged = file_text("major.draft.json").replace(`"top_seeds":4`, `"top_seeds":3`)
  Fs.files["major.draft.json"] = damaged.into_bytes()
  (advance, problem) = each((2, "is damaged"), (3, "is for other teams"))
  use_major(advance)
  expect main.main() == 1
    and Log.lines == [
      "seeder: ./major.draft.json {problem}. To start again, remove it or name another with --draft",
    ]
}
