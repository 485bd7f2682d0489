// The group results that the organizer supplies, and the seeding that follows from them.
import csv
import unicode
import ./bracket { Seed }

pub data Team {
  name: Text,
  // Teams in one group have all played each other. It's empty if the teams had no groups.
  group: Text = "",
  // Where it finished in its group, which is the column "place". The winner has 1.
  finishing_place: Int,
  rating: F64,
  // Earlier opponents that the group doesn't imply, as in a Swiss stage.
  played: List<Seed> = [],
}

pub data InvalidStandings { message: Text }

data Row {
  line_number: Size,
  name: Text,
  group: Text,
  finishing_place: Int,
  points: F64,
  rating: F64,
  played: List<Text>,
}

const required_columns = ["team", "group", "place", "rating"]

pub fn have_played(teams: [Team], first: Seed, second: Seed) -> Bool {
  (not teams[first].group.is_empty() and teams[first].group == teams[second].group)
    or teams[first].played.has(second)
    or teams[second].played.has(first)
}

// Repairs and draws both keep this rule: each team takes the line of one of its own place.
pub spec fn keeps_finishing_places(teams: [Team], holders: [Seed]) -> Bool {
  every team, holder in holders { teams[team].finishing_place == teams[holder].finishing_place }
}

// Reads a table of standings, and returns the teams that go through, best seed first. `advance` is
// the N of --advance, and a team that finished lower than that in its group is left out.
pub fn seeded_teams(text: Str, advance: Int? = none) -> List<Team> {
  claim if succeeds { result.size >= 2 }

  // A team is taken to have had no group only if none of them had one.
  claim if succeeds {
    every team in result { team.group.is_empty() == result[0].group.is_empty() }
  }

  // No group sends more teams than it has places, whatever the ties.
  claim if succeeds and advance is some(last) {
    every team in result {
      team.group.is_empty() or result.count(other => other.group == team.group) <= last
    }
  }

  var rows = read_rows(text) catch csv.ParseError(e) { fail InvalidStandings { message: "{e}" } }
  check_names(rows)
  check_groups(rows)

  if advance is some(last) { rows.retain(row => row.finishing_place <= last) }
  if rows.size < 2 {
    fail InvalidStandings { message: "a bracket needs at least two teams" }
  }

  rows.sort_by(row => (row.finishing_place, -row.points, -row.rating))

  var seeds = Map<Text, Seed>(), group_names = Map<Text, Text>()
  for seed, row in rows {
    invariant every _, group in group_names { group.is_empty() == rows[0].group.is_empty() }

    seeds[unicode.name_key(row.name)] = seed
    _ = group_names.get_or_insert(unicode.name_key(row.group), row.group)
  }

  teams = rows.map(row => Team {
    name: row.name,
    group: group_names[unicode.name_key(row.group)],
    finishing_place: row.finishing_place,
    rating: row.rating,
    played: row.played.filter_map(name => seeds.get(unicode.name_key(name))),
  })

  if advance is some(last) { check_group_sizes(teams, last) }
  teams
}

// A tie for a place mustn't let an extra team through, since that would change the format.
fn check_group_sizes(teams: [Team], advance: Int) {
  for team in teams {
    count = group_size(teams, team)
    if count > advance {
      names = teams.filter(other => other.group == team.group).map(other => other.name).join(", ")
      fail InvalidStandings {
        message: "with --advance {advance}, group {team.group} would send {count} teams: {names}",
      }
    }
  }
}

// Returns the smallest `advance` that lets all of these teams through. With ties, that can be
// more than any of their places.
pub fn smallest_advance_for(teams: [Team]) -> Int {
  teams.map(team => max(team.finishing_place, group_size(teams, team))).max() else 1
}

// A team with no group counts as a group of one.
fn group_size(teams: [Team], team: Team) -> Int {
  if team.group.is_empty() { 1 } else { teams.count(other => other.group == team.group) }
}

fn invalid_line(line_number: Size, problem: Str) -> InvalidStandings {
  InvalidStandings { message: "line {line_number}: {problem}" }
}

fn read_rows(text: Str) -> List<Row> {
  separator = csv.guess_separator(text)
  var reader = csv.named_reader(text, separator)
  reader.rename_columns(name => unicode.name_key(name))
  for column in required_columns {
    if not reader.names.has(column) {
      fail InvalidStandings { message: "there's no {column} column" }
    }
  }

  var rows = List<Row>()
  while reader.next() {
    if not reader.row.all(text_in_cell => text_in_cell.is_blank()) {
      rows.push(read_row(reader, separator))
    }
  }

  rows
}

fn read_row(reader: csv.Reader, separator: csv.Separator) -> Row {
  name = cell(reader, "team")
  if name.is_empty() { fail invalid_line(reader.line, "the team has no name") }

  Row {
    line_number: reader.line,
    name,
    group: single_spaced(cell(reader, "group")),
    finishing_place: read_finishing_place(reader),
    points: if reader.names.has("points") { number(reader, "points", separator) } else { 0.0 },
    rating: number(reader, "rating", separator),
    played: cell(reader, "played")
      .split(';')
      .map(opponent => Text(unicode.trim(opponent)))
      .filter(opponent => not opponent.is_empty()),
  }
}

// A column that the file leaves out reads as empty.
fn cell(reader: csv.Reader, column: Str) -> Text {
  text = unicode.trim(reader.get(column) else "")
  if text.chars.any(char => char.is_unsafe_to_print()) {
    fail invalid_line(reader.line, "{column} has a control character")
  }

  text
}

// Unicode doesn't count the spaces that have no width as whitespace, but they're pasted in too.
fn single_spaced(text: Str) -> Text {
  unicode
    .split_where(text, char => char.is_space() or char is '\u{200b}' | '\u{feff}')
    .filter(word => not word.is_empty())
    .join(" ")
}

fn read_finishing_place(reader: csv.Reader) -> Int {
  if cell(reader, "place").to_int() is some(found) and found >= 1 { return found }
  fail invalid_line(reader.line, "place must be a whole number, from 1 up")
}

fn number(reader: csv.Reader, column: Str, separator: csv.Separator) -> F64 {
  text = cell(reader, column)
  found = text.to_float() else fail invalid_line(reader.line, "{column} must be a number")

  // Of the spreadsheets that use semicolons, most mark thousands with a point, but not all.
  if separator == ';' and may_mark_thousands(text) {
    fail invalid_line(
      reader.line,
      "{column} {text} is unclear, so write {text.replace(".", "")} or {text}0",
    )
  }

  found
}

fn may_mark_thousands(text: Str) -> Bool {
  (whole, some(rest)) = text.cut('.') else return false
  rest.size == 3
    and whole.to_int() is some(thousands)
    and thousands != 0
    and -999 <= thousands <= 999
}

// A misspelled opponent is refused, because it would hide a rematch.
fn check_names(rows: [Row]) {
  var names = Set<Text>()
  for row in rows {
    if not names.add(unicode.name_key(row.name)) {
      fail invalid_line(row.line_number, "{row.name} is listed twice")
    }
  }

  for row in rows {
    if row.played.first_where(name => not names.has(unicode.name_key(name))) is some(unknown) {
      fail invalid_line(row.line_number, "{row.name} played {unknown}, who isn't listed")
    }
  }
}

// A blank among named groups is refused, because it would hide a rematch. Merged cells leave those.
fn check_groups(rows: [Row]) {
  if rows.all(row => row.group.is_empty()) { return }
  if rows.first_where(row => row.group.is_empty()) is some(row) {
    fail invalid_line(
      row.line_number,
      "{row.name} has no group, though other teams have one. A team from no group, such as an invited one, can be given a group of its own",
    )
  }
}
