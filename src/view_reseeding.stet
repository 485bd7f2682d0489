// What the organizer is told, and may be asked, when a draft opens with corrected standings.
part of view

// This takes the place of the pages, so that none of their keys work until she has answered.
fn bye_question_page(edit app: App) {
  ui.panel("Keep your bracket, and override the byes?", padding: (1, 0), border_style: held, () => {
    ui.text("The corrected standings change who earns a bye. If every team stays on its line:")
    ui.scroll_list("byes", app.unconfirmed_byes.size, index => {
      ui.text(bye_problem(app, app.unconfirmed_byes[index]), style: held)
    })
  })

  footer(app, "", [
    ("y", "keep it, as my override"),
    ("n", "quit, and leave the draft as it was"),
    ("↑↓", "scroll"),
  ])

  if ui.is_pressed(:char('y')) { app.unconfirmed_byes.clear() }
  if ui.is_pressed(:char('n')) or ui.is_pressed(:escape) or ui.is_pressed(:char('q')) { ui.quit() }
}

fn bye_problem(app: App, team: Seed) -> Text {
  name = seeded_name(app.teams(), team)
  if app.bracket().has_bye(team) {
    "{name} keeps a bye that it no longer earns."
  } else {
    "{name} now earns a bye, but doesn't get one."
  }
}

// Counts the changes, and lists as many as fit, each whole on one row.
fn seed_change_rows(app: App, columns: Size, max_rows: Int) -> List<Text> {
  if app.seed_changes.is_empty() { return [] }

  var rows = List<Text>(), row = "{app.seed_changes.size.with_noun("team", "teams")} changed seed"
  var separator = ":", ending = "."
  for change in app.seed_changes {
    entry = "{app.teams()[change.now].name} from {change.was + 1} to {change.now + 1}"
    longer = "{row}{separator} {entry}"
    if tui.display_width(longer) < columns {
      row = longer
    } else if rows.size + 1 < max_rows and tui.display_width(entry) < columns {
      rows.push(row + separator)
      row = entry
    } else {
      ending = "…"
      continue
    }

    separator = ","
  }

  rows + [row + ending]
}
