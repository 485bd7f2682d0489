// The export: a bracket in plain text, with a note on who gained from each departure.
import unicode
import extra/tui
import ./bracket { Bracket, Round, Seed }
import ./chances { Chances, Comparison, Matchups }
import ./departures { departures }
import ./flag_changes { FlagChange, flag_changes }
import ./flags { Policy, all_flags }
import ./standings { Team }
import ./tree { Tree }
import ./wording { flag_note, name_list, percent, points, round_heading, round_name, seeded_name }

pub fn export_text(teams: [Team], policy: Policy, bracket: Bracket) -> Text {
  [
    section("Bracket", drawing(teams, bracket)),
    notes(teams, policy, bracket),
    section("Chance of reaching each round", chance_table(teams, bracket)),
  ].join("\n")
}

// Returns the part of the export that answers for the organizer's choices.
pub fn notes(teams: [Team], policy: Policy, bracket: Bracket) -> Text {
  var sections: List<Text> = [
    section("Departures from standard seeding", departure_notes(teams, policy, bracket)),
    section("Early meetings", meeting_notes(teams, policy, bracket)),
  ]
  if bracket.bye_count() > 0 { sections.push(section("Byes", bye_notes(teams, bracket))) }
  sections.join("\n")
}

fn section(title: Str, body: Str) -> Text { "{title}\n{"=".repeat(title.size)}\n{body}" }

fn drawing(teams: [Team], bracket: Bracket) -> Text {
  labels = bracket.slots.map(slot => slot.map(team => seeded_name(teams, team)) else "bye")
  label_width =
    labels.map(label => tui.display_width(label)).max() else panic("a bracket has lines")
  shape = Tree { size: bracket.size(), is_roomy: true }
  round_count = bracket.round_count()

  var text = " ".repeat(label_width + 1)
  for round in 1..=round_count { text.add(round_heading(round, round_count).pad_start(6)) }
  text.add("\n")

  for row in 0..shape.row_count() {
    label = shape.line_at(row).map(line => labels[line]) else ""
    var row_text = label + " ".repeat(label_width + 1 - tui.display_width(label))
    for round in 1..=round_count {
      row_text.add(if shape.has_stroke(row, round) { "─────" } else { "     " })
      row_text.add(shape.joint(row, round))
    }

    if shape.has_stroke(row, round_count + 1) { row_text.add("── Champion") }
    text.add("{row_text.trim_end()}\n")
  }

  text
}

fn departure_notes(teams: [Team], policy: Policy, bracket: Bracket) -> Text {
  steps = departures(bracket)
  if steps.is_empty() {
    return "None. Every team has the path that standard seeding gives it.\n"
  }

  var text = """
    These swaps turn standard seeding into this bracket's pairings. Each one
    is measured after those above it, in percentage points of the chance of
    reaching each round. A team gained if its changes add up to more than 0.

    """
  round_count = bracket.round_count()
  var matchups = Matchups(teams, steps[0].before)
  var before = matchups.chances_in(steps[0].before)
  for index, step in steps {
    effect = Comparison { before, after: matchups.chances_in(step.after()) }
    text.add("\n{index + 1}. {wording.swap_name(teams, step.before, step.swap)}\n")
    changes = flag_changes(teams, policy, round_count, step)
    if changes.is_empty() { text.add("   It changes no flag.\n") }
    for change in changes {
      text.add("   {flag_change_note(teams, change, round_count)}\n")
    }

    for row in effect_note(teams, effect, round_count).lines() { text.add("   {row}\n") }

    before = effect.after
  }

  text
}

fn flag_change_note(teams: [Team], change: FlagChange, round_count: Round) -> Text {
  match change {
    :removed(was) => "Removes: {flag_note(teams, was, round_count)}"
    :put_later(was, now) =>
      "Puts later, still flagged: {wording.moved_flag_note(teams, was, now, round_count)}"
    :created(now) => "Creates: {flag_note(teams, now, round_count)}"
    :brought_earlier(was, now) =>
      "Brings earlier: {wording.moved_flag_note(teams, was, now, round_count)}"
  }
}

fn effect_note(teams: [Team], effect: Comparison, round_count: Round) -> Text {
  var rows: List<List<Text>> = [["", ""] + round_headings(round_count)]
  for (verdict, seeds) in [("Gained", effect.gainers()), ("Lost", effect.losers())] {
    for index, team in seeds {
      var row: List<Text> = [if index == 0 { verdict } else { "" }, seeded_name(teams, team)]
      for round in 2..=round_count + 1 { row.push(points(effect.change(team, round))) }
      rows.push(row)
    }
  }

  if rows.size == 1 { return "Nobody gained or lost as much as 0.1 points.\n" }
  number_table(rows, text_columns: 2)
}

fn meeting_notes(teams: [Team], policy: Policy, bracket: Bracket) -> Text {
  standard = Bracket.standard(teams.size)
  round_count = bracket.round_count()
  var text = "Checked for {wording.policy_summary(policy, round_count)}.\n"
  for flag in all_flags(teams, policy, standard) {
    if flag.is_gone_from(teams, policy, bracket) {
      text.add("Avoided: {flag_note(teams, flag, round_count)}\n")
    }
  }

  remaining = all_flags(teams, policy, bracket)
  for flag in remaining {
    is_new = flag.is_new_to(teams, policy, standard)
    text.add(
      "{if is_new { "Created" } else { "Remains" }}: {flag_note(teams, flag, round_count)}\n"
    )
  }

  if remaining.is_empty() { text.add("This bracket has none.\n") }
  text
}

fn bye_notes(teams: [Team], bracket: Bracket) -> Text {
  highest = List.filled_by(bracket.bye_count(), team => Seed(team))
  var text = ""
  for (label, seeds) in [
    ("Earned by seeding", highest.filter(team => bracket.has_bye(team))),
    ("Given by the organizer's override", bracket.granted_byes),
    ("Lost to that override", highest.filter(team => not bracket.has_bye(team))),
  ] {
    if not seeds.is_empty() { text.add("{label}: {name_list(teams, seeds)}\n") }
  }

  text
}

fn chance_table(teams: [Team], bracket: Bracket) -> Text {
  round_count = bracket.round_count()
  effect = Comparison {
    before: Chances(teams, Bracket.standard(teams.size).slots),
    after: Chances(teams, bracket.slots),
  }

  var rows: List<List<Text>> = [
    ["Team", "Group", "Rating"] + round_headings(round_count) + ["Title v standard"],
  ]
  for seed, team in teams {
    var row: List<Text> = [seeded_name(teams, seed), team.group, "{team.rating}"]
    for round in 2..=round_count + 1 { row.push(percent(effect.after.of_reaching(seed, round))) }
    row.push(points(effect.change(seed, round_count + 1)))
    rows.push(row)
  }

  number_table(rows, text_columns: 2)
}

// The first round has no column, since everyone reaches it.
fn round_headings(round_count: Round) -> List<Text> {
  List.filled_by(round_count, index => round_heading(index + 2, round_count))
}

fn number_table(rows: [List<Text>], text_columns: Size) -> Text {
  alignments = List.filled_by(rows[0].size, column => {
    if column < text_columns { unicode.Align.left } else { unicode.Align.right }
  })

  unicode.format_table(rows, alignments)
}
