// Which standings a run accepts, and whom --advance lets through.
import ./main { file_text, run_with_keys, saved_order, screen_after, use_major }
import ./samples { four_teams }

with main

test "a mistake in the standings is reported before the screen opens" {
  Fs.files["cup.csv"] = four_teams.replace("1800", "high").into_bytes()
  expect main.main() == 1 and Log.lines == ["seeder: cup.csv: line 3: rating must be a number"]
}

test "tabs give the same export as commas, and 1.910 between them is less than 2" {
  use_major(advance: 2)
  expect run_with_keys("e") == 0
  with_commas = file_text("major.bracket.txt")
  Fs.files["major.bracket.txt"] = []
  use_major(advance: 2, [(",", "\t")])
  expect run_with_keys("e") == 0 and file_text("major.bracket.txt") == with_commas

  use_major(advance: 2, [(",", "\t"), ("1910", "1.910")])
  expect run_with_keys("e") == 0
  expect file_text("major.bracket.txt").words().list().join(" ").contains("Night Owls (1) A 1.91 ")
}

test "--advance takes exactly that many places from each group" {
  Fs.files["cup.csv"] = concat([four_teams, "\nHares,A,3,1500\nMoles,B,3,1400"])
  advance = each(1..=4)
  Env.arguments = ["cup.csv", "--advance", "{advance}"]
  expect run_with_keys("e") == 0

  names = ["Owls", "Foxes", "Bears", "Wolves", "Hares", "Moles"]
  expect names.filter(name => file_text("cup.bracket.txt").contains(name))
    == names.first_items(2 * advance)
}

test "a tie for second place is refused by --advance 2, and only by that" {
  tie = [("Glass Cannon,B,3,4", "Glass Cannon,B,2,5")]
  use_major(advance: 3, tie)
  expect run_with_keys("e") == 0
  expect file_text("major.bracket.txt").contains("(12)")
  expect not file_text("major.bracket.txt").contains("(13)")
  use_major(advance: none, tie)
  expect run_with_keys("e") == 0 and file_text("major.bracket.txt").contains("(16)")

  use_major(advance: 2, tie)
  expect run_with_keys("") == 1
  expect Log.lines == [
    "seeder: major.csv: with --advance 2, group B would send 3 teams: Iron Wolves, Neon Tigers, Glass Cannon",
  ]
}

test "standings in which only some teams have a group are refused, even if the rest don't advance" {
  (blanked, line) = each(
    (
      ["A,2", "A,3", "A,4", "B,2", "B,3", "B,4", "C,2", "C,3", "C,4", "D,2", "D,3", "D,4"],
      "line 3: Red Kraken",
    ),
    (["D,4"], "line 17: Spawn Point"),
  )
  use_major(advance: 2, blanked.map(cells => (cells, cells[1..])))
  expect run_with_keys("l") == 1 and not Fs.files.has("major.draft.json")
  expect Log.lines == [
    "seeder: major.csv: {line} has no group, though other teams have one. A team from no group, such as an invited one, can be given a group of its own",
  ]
}

test "an invited team can have a group of its own" {
  use_major(advance: 2, [("Spawn Point,", "Guest Stars,Invited,1,0,1900\nSpawn Point,")])
  expect run_with_keys("le") == 0 and saved_order(2).size == 9
  expect file_text("major.bracket.txt").contains("Guest Stars (5)")
}

test "standings with no groups at all open with no flags" {
  use_major(advance: 2, [(",A,", ",,"), (",B,", ",,"), (",C,", ",,"), (",D,", ",,")])
  expect screen_after("l").contains("No early meetings") and saved_order(2).size == 8
}

test "a stray space in a group's name doesn't hide a rematch" {
  use_major(advance: 2, [
    ("Neon Tigers,B", "Neon Tigers,Group\u{a0}B"),
    ("Void Runners,C", "Void Runners,Group  C"),
    (",A,", ",Group A,"),
    (",B,", ",Group B,"),
    (",C,", ",Group C,"),
    (",D,", ",Group D,"),
  ])
  expect run_with_keys("e") == 0
  expect file_text("major.bracket.txt").contains("""
    Remains: Iron Wolves v Neon Tigers in the quarterfinals (rematch)
    Remains: Solar Flare v Void Runners in the quarterfinals (rematch)
    """)
}
