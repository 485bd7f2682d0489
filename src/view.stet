// What the screen shows, and what each key does. The parts have the pages and their panels.
part view_bracket, view_change, view_flags, view_help, view_repair, view_reseeding, view_tables

import extra/term_ui as ui
import extra/tui { Frame, Run, Style }
import ./app { App, Mode, Page, Proposal }
import ./bracket { Line, Round, Seed, moved_teams }
import ./chances { Comparison }
import ./editor { Change }
import ./flags { Flag }
import ./tree { Tree }
import ./wording { percent, points, round_heading, round_name, seeded_name }

const plain = Style {}
const muted = Style { dim: true }
const accent = Style { color: :cyan, bold: true }
const held = Style { color: :yellow, bold: true }
const good = Style { color: :green }
const bad = Style { color: :red }

// Page Up and Page Down move this many steps.
const page_step = 8

// What a key asks of the caller, since the view has no files.
pub type Request = export

pub fn show(edit app: App) -> Request? {
  if app.awaits_answer() {
    bye_question_page(edit app)
    return none
  }

  // A notice lasts until the next key, as does the news of changed seeds.
  ui.intercept_keys(event => {
    if event is :key(_, _) { (app.notice, app.seed_changes) = (none, []) }
    false
  })

  page_tabs(edit app)
  match app.page {
    :bracket => bracket_page(edit app)
    :chances => chances_page(edit app)
    :meetings => meetings_page(edit app)
    :notes => notes_page(app)
  }

  if ui.is_pressed(:char('u')) { app.undo() }
  if ui.is_pressed(:char('r')) { app.redo() }
  if ui.is_pressed(:char('R')) { app.reset() }
  if ui.is_pressed(:escape) { app.cancel() }
  if ui.is_pressed(:char('q')) { ui.quit() }
  if ui.is_pressed(:char('?')) { app.shows_help = true }
  if app.shows_help { help_dialog(edit app) }

  app.update_notes()
  if ui.is_pressed(:char('e')) { :export } else { none }
}

fn page_tabs(edit app: App) {
  ui.row(() => {
    for page in Page.all {
      style = if page == app.page { Style { ..accent, reverse: true } } else { plain }
      ui.label(" {page.key} {page.title} ", style: style)
      if ui.is_pressed(:char(page.key)) { app.page = page }
    }

    ui.spacer()
    key_hints([("e", "export"), ("?", "keys"), ("q", "quit")])
  })

  if ui.is_pressed(:tab) { app.page = Page.all[(Int(app.page) + 1) % Page.all.size] }
}

fn notes_page(app: App) {
  rows = app.note_rows()
  ui.panel("Notes for the export", padding: (1, 0), () => {
    ui.scroll_list("notes", rows.size, row => ui.text(rows[row]))
  })

  footer(app, "", [("↑↓", "scroll")])
}

// Shows any notice and changes of seed, the page's own text, and then the page's keys.
fn footer(app: App, summary: Str, keys: [(Str, Str)]) {
  ui.column(height: :fixed(3), padding: (1, 0), () => ui.with_size((columns, rows) => {
    match app.notice {
      some(:done(message)) => ui.text(message, style: good)
      some(:warning(message)) => ui.text(message, style: Style { ..bad, bold: true })
      none => {}
    }

    changes = seed_change_rows(app, columns, rows)
    for row in changes { ui.label(row, style: held) }
    if changes.size < rows { ui.text(summary) }
  }))

  key_hints(keys)
}

fn key_hints(keys: [(Str, Str)]) {
  var runs = List<Run>()
  for (key, action) in keys {
    runs.push(Run { text: " {key}", style: accent })
    runs.push(Run { text: " {action} ", style: muted })
  }

  ui.styled_text(runs, wraps: false)
}

fn team_summary(app: App, team: Seed) -> Text {
  round_count = app.bracket().round_count()
  outlook = List.filled_by(round_count, index => {
    round = index + 2
    "{round_heading(round, round_count)} {percent(app.editor.chances.of_reaching(team, round))}"
  })

  "{seeded_name(app.teams(), team)}, rated {app.teams()[team].rating}: {outlook.join(", ")}"
}

fn meeting_summary(app: App, first: Seed, second: Seed) -> Text {
  round = app.bracket().meeting_round(first, second)
  names = "{seeded_name(app.teams(), first)} and {seeded_name(app.teams(), second)}"
  chance = percent(app.editor.chances.of_meeting(first, second, round))
  "{names} can first meet in {round_name(round, app.bracket().round_count())}. The chance that they do is {chance}."
}

// Returns how far a key asks to move down a column of this many items.
fn vertical_steps(count: Size) -> Int? {
  if ui.is_pressed(:up) { return -1 }
  if ui.is_pressed(:down) { return 1 }
  if ui.is_pressed(:page_up) { return -page_step }
  if ui.is_pressed(:page_down) { return page_step }
  if ui.is_pressed(:home) { return -count }
  if ui.is_pressed(:end) { return count }
  none
}

fn horizontal_steps() -> Int? {
  if ui.is_pressed(:left) { -1 } else if ui.is_pressed(:right) { 1 } else { none }
}

// Returns the first item to draw, so that `focus` is as near the middle as it can be.
fn scroll_start(focus: Size, count: Size, room: Int) -> Size {
  (focus - room / 2).clamp(0, max(count - room, 0))
}

// Draws text that ends just before `end`.
fn put_right(edit frame: Frame, end: Int, row: Int, text: Str, style: Style) {
  frame.put(end - tui.display_width(text), row, text, style)
}

// Pads or cuts text to exactly this many columns.
fn fitted(text: Str, width: Size) -> Text {
  shown = tui.truncate(text, width)
  shown + " ".repeat(width - tui.display_width(shown))
}

fn widest(texts: [Text]) -> Size { texts.map(text => tui.display_width(text)).max() else 0 }
