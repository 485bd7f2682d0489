// The pages that have a row for each team: its chances, and where it meets each of the others.
part of view

// These are in columns.
const max_name_width = 22
const change_width = 7
const meeting_width = 4

fn chances_page(edit app: App) {
  title = if app.preview is some(change) {
    "if you swap {change.title}"
  } else if app.compares_last_change {
    "from the last edit"
  } else {
    "from standard seeding"
  }

  ui.panel("Chance of reaching each round, and its change {title}", () => {
    ui.canvas((edit frame) => draw_chances(edit frame, app))
  })

  footer(app, team_summary(app, app.row_team), [
    ("↑↓", "team"),
    ("←→", "round"),
    ("c", "compare with standard or last edit"),
  ])

  if vertical_steps(app.teams().size) is some(steps) { app.move_row(steps) }
  if horizontal_steps() is some(steps) { app.move_round(steps) }
  if ui.is_pressed(:char('c')) { app.compares_last_change = not app.compares_last_change }
}

fn draw_chances(edit frame: Frame, app: App) {
  effect = app.comparison()
  round_count = app.bracket().round_count()
  (left, teams) = draw_team_column(edit frame, app)
  cell_width = chance_width + change_width
  room = max((frame.columns - left) / cell_width, 1)
  first = scroll_start(app.round_column, round_count, room)

  for column in first..min(first + room, round_count) {
    round = column + 2  // Everyone reaches the first round.
    end = left + (column - first) * cell_width + chance_width
    heading_style = if column == app.round_column { accent } else { muted }
    put_right(edit frame, end, 0, round_heading(round, round_count), heading_style)
    for index, team in teams {
      change = effect.change(team, round)
      put_right(edit frame, end, index + 1, percent(effect.after.of_reaching(team, round)), plain)
      frame.put(end + 1, index + 1, points(change), change_style(change))
    }
  }
}

fn meetings_page(edit app: App) {
  ui.panel("Earliest round in which two teams can meet", () => {
    ui.canvas((edit frame) => draw_meetings(edit frame, app))
  })

  summary = if app.row_team == app.column_team {
    team_summary(app, app.row_team)
  } else {
    meeting_summary(app, app.row_team, app.column_team)
  }

  footer(app, summary, [("↑↓", "team"), ("←→", "opponent")])

  if vertical_steps(app.teams().size) is some(steps) { app.move_row(steps) }
  if horizontal_steps() is some(steps) { app.move_column(steps) }
}

fn draw_meetings(edit frame: Frame, app: App) {
  round_count = app.bracket().round_count()
  (left, teams) = draw_team_column(edit frame, app)
  cell_width = max(round_heading(1, round_count).size + 1, meeting_width)
  room = max((frame.columns - left) / cell_width, 1)
  first = scroll_start(app.column_team, app.teams().size, room)

  for opponent in first..min(first + room, app.teams().size) {
    end = left + (opponent - first + 1) * cell_width - 1
    heading_style = if opponent == app.column_team { accent } else { muted }
    put_right(edit frame, end, 0, "{opponent + 1}", heading_style)

    for index, team in teams {
      round = app.bracket().meeting_round(team, opponent)
      is_flagged = flags.flag_for(
        app.teams(),
        app.editor.draft.policy,
        app.bracket(),
        team,
        opponent,
      ) is not none
      style = Style {
        ..(if is_flagged { bad } else if round == round_count { muted } else { plain }),
        reverse: team == app.row_team and opponent == app.column_team,
      }

      text = if team == opponent { "·" } else { round_heading(round, round_count) }
      put_right(edit frame, end, index + 1, text, style)
      if is_flagged { frame.put(end, index + 1, "!", bad) }
    }
  }
}

// Draws the names that fit below a row of headings. Returns their width, and whose they are.
fn draw_team_column(edit frame: Frame, app: App) -> (Size, List<Seed>) {
  count = app.teams().size
  seed_width = "{count}".size
  name_width = min(widest(app.teams().map(team => team.name)), max_name_width)
  room = max(frame.rows - 1, 0)
  first = scroll_start(app.row_team, count, room)

  shown = List.filled_by(min(room, count), index => Seed(first + index))
  for index, team in shown {
    label = "{"{team + 1}".pad_start(seed_width)} {fitted(app.teams()[team].name, name_width)}"
    frame.put(0, index + 1, label, Style { reverse: team == app.row_team })
  }

  (seed_width + name_width + 2, shown)
}
