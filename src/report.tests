import json { Json }
import ./bracket { Swap, opposite }
import ./departures { Departure }
import ./flags { Flag }
import ./samples { TeamCount, shuffled_bracket, some_policy, teams_in_groups }

test "the export of three equal teams, where the last was given the bye" {
  teams = teams_in_groups(3, 3).map(team => Team { ..team, rating: 1500.0 })
  drawn = shuffled_bracket(3, [(0, 3)])
  expect export_text(teams, Policy.usual(drawn), drawn) == """
    Bracket
    =======
               SF     F
    T3 (3) ─────┐
                ├─────┐
    bye    ─────┘     │
                      ├── Champion
    T2 (2) ─────┐     │
                ├─────┘
    T1 (1) ─────┘

    Departures from standard seeding
    ================================
    These swaps turn standard seeding into this bracket's pairings. Each one
    is measured after those above it, in percentage points of the chance of
    reaching each round. A team gained if its changes add up to more than 0.

    1. T1 (1) ↔ T3 (3)
       Creates: T1 v T2 in the semifinals (top seeds)
                           F  Title
       Gained  T3 (3)  +50.0  +25.0
       Lost    T1 (1)  -50.0  -25.0

    Early meetings
    ==============
    Checked for rematches before the final, and crowding of the top 4.
    Created: T1 v T2 in the semifinals (top seeds)

    Byes
    ====
    Given by the organizer's override: T3 (3)
    Lost to that override: T1 (1)

    Chance of reaching each round
    =============================
    Team    Group  Rating      F  Title  Title v standard
    T1 (1)  G1       1500  50.0%  25.0%             -25.0
    T2 (2)  G2       1500  50.0%  25.0%                 ·
    T3 (3)  G3       1500   100%  50.0%             +25.0

    """
}

test "the notes say which early meetings were avoided and which were created" {
  drawn = Bracket.standard(8).after(Swap { first: 2, second: 4, width: 2 })
  text = notes(teams_in_groups(8, 3), Policy { early_rounds: 2, top_seeds: 2 }, drawn)
  expect text.contains("1. [T4 (4), T5 (5)] ↔ [T2 (2), T7 (7)]\n")
  expect text.contains("Avoided: T1 v T4 in the semifinals (rematch)\n")
  expect text.contains("Remains: T3 v T6 in the quarterfinals (rematch)\n")
  expect text.contains("Created: T1 v T2 in the semifinals (top seeds)\n")
}

test "a rematch that the organizer brought forward isn't put down to standard seeding" {
  // Under standard seeding, these two can't meet until the semifinals.
  drawn = Bracket.standard(8).after(Swap { first: 1, second: 2 })
  text = notes(teams_in_groups(8, 3), Policy { early_rounds: 2, top_seeds: 2 }, drawn)
  expect text.contains("Created: T1 v T4 in the quarterfinals (rematch)\n")
}

test "a meeting that moves but stays flagged has both rounds, each with its kind" {
  teams = teams_in_groups(8, 3)
  policy = Policy { early_rounds: 2, top_seeds: 4 }
  expect notes(teams, policy, shuffled_bracket(8, [(1, 2)])).contains(
    "Brings earlier: T1 v T4 from the semifinals (rematch) to the quarterfinals (top-seed rematch)\n"
  )
  expect notes(teams, policy, shuffled_bracket(8, [(5, 7)])).contains(
    "Puts later, still flagged: T3 v T6 from the quarterfinals (rematch) to the semifinals (rematch)\n"
  )
}

test "each departure is measured by itself" {
  // Among equals only a bye matters, so the second swap does nothing for those in the first.
  teams = teams_in_groups(6, 6).map(team => Team { ..team, rating: 1500.0 })
  policy = Policy.usual(Bracket.standard(6))
  text = departure_notes(teams, policy, shuffled_bracket(6, [(0, 2), (4, 6)]))
  expect text.ends_with("""
    2. T2 (2) ↔ T3 (3)
       It changes no flag.
                          SF      F  Title
       Gained  T3 (3)  +50.0  +25.0  +12.5
       Lost    T2 (2)  -50.0  -25.0  -12.5

    """)
  expect departure_notes(teams, policy, shuffled_bracket(6, [(3, 7)])).contains("Nobody gained")
}

test "the departures don't take a bye from a team that always had one" {
  drawn = Bracket.standard(12)
    .after(Swap { first: 4, second: 2, width: 2 })
    .after(Swap { first: 2, second: 8, width: 2 })
    .after(Swap { first: 10, second: 5 })
  expect not departure_notes(teams_in_groups(12, 4), Policy.usual(drawn), drawn)
    .contains("the bye of T4")
}

test "the notes name every team that earned a bye" {
  standard = Bracket.standard(5)
  expect notes(teams_in_groups(5, 5), Policy.usual(standard), standard)
    .ends_with("Byes\n====\nEarned by seeding: T1 (1), T2 (2), T3 (3)\n")
}

// The tests below read the export of any bracket back, as a team's manager would.
fn export_of(drawn: Bracket) -> Text {
  export_text(teams_in_groups(drawn.team_count(), 3), Policy.usual(drawn), drawn)
}

// Returns what follows `start`, as far as `end`. It's empty if the text doesn't have `start`.
fn between(text: Str, start: Str, end: Str) -> Text {
  rest = text.cut_text(start).1 else ""
  rest.cut_text(end).0
}

fn seeds_named(text: Str) -> List<Int> {
  text.words().filter_map(word => try (try word.trim_prefix("[").strip_prefix("T")).to_int() - 1)
}

fn all_seeds(drawn: Bracket) -> List<Int> { List.filled_by(drawn.team_count(), team => team) }

test "the export draws every line, and accounts for every bye" (
  team_count: TeamCount,
  swaps: List<(u8, u8)>,
) {
  drawn = shuffled_bracket(team_count, swaps)
  text = export_of(drawn)
  labels = between(text, "Bracket", "Departures")
    .words()
    .filter(word => word == "bye" or word.starts_with("T"))
  expect labels.join(" ")
    == drawn.slots.map(slot => slot.map(team => "T{team + 1}") else "bye").join(" ")

  bye_count = drawn.slots.count(slot => slot is none)
  expect text.contains("Byes") == (bye_count > 0)
  for (label, is_earned, has_bye) in [
    ("Earned by seeding:", true, true),
    ("Given by the organizer's override:", false, true),
    ("Lost to that override:", true, false),
  ] {
    expect seeds_named(between(text, label, "\n")) == all_seeds(drawn)
      .filter(team => (team < bye_count) == is_earned and drawn.has_bye(team) == has_bye)
  }
}

// Returns what follows a team's name in its row of a table.
fn cells(rows: Str, team: Seed) -> List<Text> {
  between(rows, "T{team + 1} ({team + 1})", "\n").words().map(word => Text(word))
}

// Returns how a team's chances changed, from the second round to the title.
fn changes(before: Chances, after: Chances, team: Seed) -> List<F64> {
  List.filled_by(after.title_round() - 1, index => {
    after.of_reaching(team, index + 2) - before.of_reaching(team, index + 2)
  })
}

fn departure_rows(text: Str, teams: [Team], index: Size, step: Departure) -> List<Text> {
  heading = "\n{index + 1}. {wording.swap_name(teams, step.before, step.swap)}\n"
  between(text, heading, "\n\n").lines().map(row => Text(row.trim()))
}

fn is_on_flags(row: Str) -> Bool { row.contains(" v ") or row == "It changes no flag." }

test "the export lists every departure, with all who gained or lost from it" (
  team_count: TeamCount,
  swaps: List<(u8, u8)>,
) {
  teams = teams_in_groups(team_count, 3)
  drawn = shuffled_bracket(team_count, swaps)
  text = export_of(drawn)
  steps = departures(drawn)
  expect text.contains("None. Every team") == steps.is_empty()
  expect not text.contains("\n{steps.size + 1}. ")

  for index, step in steps {
    note = departure_rows(text, teams, index, step).filter(row => not is_on_flags(row)).join("\n")
    (before, after) = (Chances(teams, step.before), Chances(teams, step.after()))
    affected = all_seeds(drawn)
      .filter(team => changes(before, after, team).any(change => change.abs() >= 0.0005))
    expect not note.is_empty() and seeds_named(note).sorted() == affected
    expect seeds_named(between(note, "Gained", "Lost")).sorted()
      == affected.filter(team => changes(before, after, team).sum() > 0.0)
    for team in affected {
      expect cells(note, team) == changes(before, after, team).map(points)
    }
  }
}

test "the export has every team's chances in this bracket" (
  team_count: TeamCount,
  swaps: List<(u8, u8)>,
) {
  teams = teams_in_groups(team_count, 3)
  drawn = shuffled_bracket(team_count, swaps)
  text = between(export_of(drawn), "Chance of reaching each round", "\n\n")
  (standard, actual) =
    (Chances(teams, Bracket.standard(team_count).slots), Chances(teams, drawn.slots))
  for seed, team in teams {
    var expected: List<Text> = [team.group, "{team.rating}"]
    for round in 2..=actual.title_round() {
      expected.push(percent(actual.of_reaching(seed, round)))
    }

    expected.push(points(actual.of_title(seed) - standard.of_title(seed)))
    expect cells(text, seed) == expected
  }
}

test "the export lists every early meeting" (
  team_count: TeamCount,
  swaps: List<(u8, u8)>,
  settings: (u8, u8),
) {
  teams = teams_in_groups(team_count, 3)
  drawn = shuffled_bracket(team_count, swaps)
  policy = some_policy(drawn, settings)
  standard = Bracket.standard(team_count)
  (before, after) = (all_flags(teams, policy, standard), all_flags(teams, policy, drawn))
  inherited = after.filter(flag => before.any(other => {
    other.first == flag.first and other.second == flag.second and other.round <= flag.round
  }))

  text = export_text(teams, policy, drawn)
  expect pairs_listed(text, "Avoided:") == pairs(before).filter(pair => not pairs(after).has(pair))
  expect pairs_listed(text, "Remains:") == pairs(inherited)
  expect pairs_listed(text, "Created:") == pairs(after.filter(flag => not inherited.has(flag)))
  expect text.contains("This bracket has none.") == after.is_empty()
}

fn pairs(found: [Flag]) -> List<List<Int>> { found.map(flag => [Int(flag.first), flag.second]) }

fn pairs_listed(text: Str, label: Str) -> List<List<Int>> {
  text.lines().filter(row => row.starts_with(label)).map(seeds_named)
}

data BracketFields { slots: List<Seed?>, places: List<Size>, granted_byes: List<Seed> }

BracketFields is Json

// Makes a bracket with these slots by reading it as a draft is read, which tests its rules.
fn bracket_with(slots: [Seed?], team_count: Size) -> Bracket {
  seeds = List.filled_by(team_count, team => Seed(team))
  lines: List<Size> = seeds.map(team => slots.find(team) else panic("T{team + 1} has no line"))
  granted_byes =
    seeds[slots.size - team_count..].filter(team => slots[opposite(lines[team])] is none)
  json.decode<Bracket>(json.encode(BracketFields { slots, places: lines, granted_byes }))
}

fn flag_of_pair(found: [Flag], flag: Flag) -> Flag? {
  found.first_where(other => other.first == flag.first and other.second == flag.second)
}

// A slow model, which compares the whole lists of flags.
fn expected_flag_rows(teams: [Team], before: [Flag], after: [Flag], rounds: Round) -> List<Text> {
  var rows = before
    .filter(was => flag_of_pair(after, was) is none)
    .map(was => "Removes: {flag_note(teams, was, rounds)}")
  for was in before {
    if flag_of_pair(after, was) is some(now) and now.round > was.round {
      rows.push("Puts later, still flagged: {wording.moved_flag_note(teams, was, now, rounds)}")
    }
  }

  for now in after {
    if flag_of_pair(before, now) is none { rows.push("Creates: {flag_note(teams, now, rounds)}") }
  }

  for now in after {
    if flag_of_pair(before, now) is some(was) and now.round < was.round {
      rows.push("Brings earlier: {wording.moved_flag_note(teams, was, now, rounds)}")
    }
  }

  if before == after { rows.push("It changes no flag.") }
  rows
}

fn check_flag_rows(team_count: Size, swaps: [(u8, u8)], settings: (u8, u8)) {
  teams = teams_in_groups(team_count, 3)
  drawn = shuffled_bracket(team_count, swaps)
  policy = some_policy(drawn, settings)
  text = export_text(teams, policy, drawn)

  var before = all_flags(teams, policy, Bracket.standard(team_count))
  for index, step in departures(drawn) {
    after = all_flags(teams, policy, bracket_with(step.after(), team_count))
    expect departure_rows(text, teams, index, step).filter(row => is_on_flags(row))
      == expected_flag_rows(teams, before, after, drawn.round_count())
    before = after
  }

  expect before == all_flags(teams, policy, drawn)
}

test "each departure names exactly the flags that it changes, after those above it" (
  team_count: TeamCount,
  swaps: List<(u8, u8)>,
  settings: (u8, u8),
) {
  check_flag_rows(team_count, swaps, settings)
}

test "that holds when the byes have moved to other lines" {
  check_flag_rows(14, [(37, 216), (50, 59), (20, 49)], (140, 199))
}
