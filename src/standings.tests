const header = "team,group,place,rating\n"

fn names(teams: [Team]) -> Text { teams.map(team => team.name).join(" ") }

fn problem(text: Str, advance: Int? = none) -> Text {
  _ = seeded_teams(text, advance) catch e { return e.message }
  "accepted"
}

test "teams are seeded by place, points, rating and then the file's order" {
  text = """
    team,group,place,points,rating
    E,A,2,9,2000
    C,A,1,6,1500
    D,B,1,6,1500
    B,C,1,6,1600
    A,D,1,6.5,1000
    """
  expect names(seeded_teams(text)) == "A B C D E"
  expect seeded_teams(text).map(team => team.finishing_place) == [1, 1, 1, 1, 2]
  expect names(seeded_teams(text, advance: 1)) == "A B C D"
}

test "a tie is refused only if its group, however that's spelled, would send an extra team" {
  text = "{header}A,X,1,0\nB,x,1,0\nC,X,3,0\nD,Y,1,0\n"
  expect names(seeded_teams(text, advance: 2)) == "A B D"
  expect names(seeded_teams("{header}D,,1,0\nE,,1,0\nF,,1,0\n", advance: 2)) == "D E F"
  expect seeded_teams(text, advance: 1) fails InvalidStandings {
    message: "with --advance 1, group X would send 2 teams: A, B",
  }
}

test "a spreadsheet's file is read, whatever its separator, capitals and extra columns" {
  text = "\u{feff}Team; Wins;Group;Place;Rating\r\n Owls ;3;A;2;9\r\n;;;;\r\nFoxes;4;a;1;8\r\n"
  teams = seeded_teams(text)
  expect names(teams) == "Foxes Owls" and have_played(teams, 0, 1)
}

test "a spreadsheet's 1.910 isn't read as a rating of less than 2" {
  expect problem("team;group;place;rating\nOwls;A;1;1.910\nFoxes;B;1;950")
    == "line 2: rating 1.910 is unclear, so write 1910 or 1.9100"
}

type Thousands = Int where 1 <= it <= 999
type Remainder = Int where 0 <= it <= 999

test "a number is refused only where its point may mark thousands" (
  high: Thousands,
  low: Remainder,
) {
  columns = each("points;rating", "rating;points")
  sign = each("", "-", "+")
  digits = low.zero_pad(3)
  for (written, is_clear) in [
    ("{high}.{digits}", false),
    ("{high}{digits}", true),
    ("{high}.{digits}0", true),
    ("{high}.{digits[1..]}", true),
    ("{high + 1000}.{digits}", true),
    ("0.{digits}", true),
  ] {
    text = "team;group;place;{columns}\nA;;1;0;{sign}{written}\nB;;2;0;0"
    expect (problem(text) == "accepted") == is_clear
    expect problem(text.replace(";", ",")) == "accepted"
  }
}

test "teams with no group have played only if either names the other" {
  text = "team,group,place,rating,played\nA,,1,0,c; D\nB,,2,0,\nC,,3,0,\nD,,4,0,\n"
  teams = seeded_teams(text, advance: 3)
  expect have_played(teams, 0, 2) and have_played(teams, 2, 0)
  expect not have_played(teams, 0, 1) and not have_played(teams, 1, 2)
}

test "an optional column is found, whatever space was pasted in with its name" {
  space = each(" ", "\u{a0}", "\u{3000}")
  teams = seeded_teams("team,group,place,rating,{space}points,played{space}\nA,,1,0,1,B\nB,,1,0,2,")
  expect names(teams) == "B A" and have_played(teams, 0, 1)
}

test "a mistake is reported with its line" {
  expect problem("team,place,rating\nA,1,1\nB,2,1") == "there's no group column"
  expect problem("{header}A,X,1,1") == "a bracket needs at least two teams"
  expect problem("{header}Owls,X,1,1\nOWLS,Y,1,1") == "line 3: OWLS is listed twice"
  expect problem("{header} ,X,1,1") == "line 2: the team has no name"
  expect problem("team,group,place,rating,played\nA,,1,0,Z")
    == "line 2: A played Z, who isn't listed"
}

expect problem("{header}A,X,{each("", "0", "1.5")},1")
  == "line 2: place must be a whole number, from 1 up"

expect problem("{header}A,X,1,{each("", "nan", "1e999")}") == "line 2: rating must be a number"

expect problem("{header}\"A{each("\x1b", "\n", "\t")}B\",X,1,1")
  == "line 2: team has a control character"

test "any rows are read or refused" (rows: Text) { _ = problem(header + rows) }

// With so few values, ties are common.
type Level = Int where 1 <= it <= 3
data Entry { group: Level, finishing_place: Level, points: Level, rating: Level, opponent: u8? }

fn opponent_row(entries: [Entry], row: Size) -> Int? {
  entries[row].opponent.map(number => Int(number) % entries.size)
}

// Each team is named by its row. `groups` has a name for each level.
fn table_of(entries: [Entry], groups: [Str]) -> Text {
  var text = "team,group,place,points,rating,played\n"
  for row, entry in entries {
    played = opponent_row(entries, row).map(other => "{other}") else ""
    text.add(
      "{row},{groups[entry.group - 1]},{entry.finishing_place},{entry.points},{entry.rating},{played}\n"
    )
  }

  text
}

fn outranks(entries: [Entry], row: Size, other_row: Size) -> Bool {
  (entry, other) = (entries[row], entries[other_row])
  if entry.finishing_place != other.finishing_place {
    return entry.finishing_place < other.finishing_place
  }

  if entry.points != other.points { return entry.points > other.points }
  if entry.rating != other.rating { return entry.rating > other.rating }
  row < other_row
}

test "those who advance are seeded in order, and keep their ratings and past opponents" (
  entries: List<Entry>,
  advance: Level,
) {
  // Long tables are mostly refused for their ties, so each is also seeded whole.
  limit: Int? = each(some(advance), none)
  groups = each(["A", "B", "C"], ["", "", ""], ["", "A", "B"])
  table = table_of(entries, groups)
  if entries.find_where(entry => groups[entry.group - 1] == "") is some(row)
      and entries.any(entry => groups[entry.group - 1] != "") {
    expect problem(table, limit).starts_with("line {row + 2}: {row} has no group")
    return
  }

  advancing = entries.filter(entry => limit is none or entry.finishing_place <= advance)
  has_extra_team = limit is not none
    and ["A", "B", "C"].any(
      group => advancing.count(entry => groups[entry.group - 1] == group) > advance
    )
  teams = seeded_teams(table, limit) catch _ {
    expect advancing.size < 2 or has_extra_team
    return
  }

  expect teams.size == advancing.size and not has_extra_team
  rows = teams.map(team => team.name.to_int() else panic("a team was renamed"))
  for seed, row in rows {
    entry = entries[row]
    expect advancing.has(entry) and teams[seed].rating == F64(entry.rating)
    for better_seed, better_row in rows[..seed] {
      expect outranks(entries, better_row, row)
      expect have_played(teams, better_seed, seed)
        == ((groups[entry.group - 1] != "" and entry.group == entries[better_row].group)
          or opponent_row(entries, row) == better_row
          or opponent_row(entries, better_row) == row)
    }
  }
}

const spaces = [
  " ",
  "\u{a0}",
  "\u{2003}",
  "\u{2009}",
  "\u{200b}",
  "\u{202f}",
  "\u{3000}",
  "\u{feff}",
]

fn run_of(choices: [u8]) -> Text {
  choices.map(choice => spaces[Int(choice) % spaces.size]).join("")
}

test "teams are in one group however its name is spaced, so long as its words are the same" (
  before: List<u8>,
  between: List<u8>,
  after: List<u8>,
) {
  name = "{run_of(before)}pool{run_of(between)}a{run_of(after)}"
  teams = seeded_teams("{header}A,Pool A,1,0\nB,{name},2,0\nC,Pool B,3,0\n")
  expect have_played(teams, 0, 1) == not between.is_empty() and not have_played(teams, 1, 2)
  expect problem("{header}A,Pool A,1,0\nB,{run_of(before)},2,0\n")
    .starts_with("line 3: B has no group")
}
