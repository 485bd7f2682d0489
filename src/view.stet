// What the screen shows, and what each key does. Each page has a part of its own.
part view_bracket, view_change, view_flags

import extra/term_ui as ui
import extra/tui { Frame, Run, Style }
import ./app { App, Mode }
import ./bracket { Place, Round, Seed }
import ./chances { Comparison }
import ./editor { Change }
import ./flags { Flag }
import ./tree { Tree }
import ./wording { percent, points, round_heading, round_name, seeded_name }

const plain = Style {}
const muted = Style { dim: true }
const accent = Style { color: :cyan, bold: true }
const held = Style { color: :yellow, bold: true }
const good = Style { color: :green }
const bad = Style { color: :red }

// Page Up and Page Down move this many steps.
const page_step = 8

pub fn show(edit app: App) {
  // A notice lasts until the next key.
  ui.intercept_keys(event => {
    if event is :key(_, _) { app.notice = none }
    false
  })

  bracket_page(edit app)

  if ui.is_pressed(:char('u')) { app.undo() }
  if ui.is_pressed(:char('r')) { app.redo() }
  if ui.is_pressed(:char('R')) { app.reset() }
  if ui.is_pressed(:escape) { app.cancel() }
  if ui.is_pressed(:char('q')) { ui.quit() }
}

// Shows any notice, the page's own text, and then the page's keys.
fn footer(app: App, summary: Str, keys: [(Str, Str)]) {
  ui.column(height: :fixed(3), padding: (1, 0), () => {
    match app.notice {
      some(:done(message)) => ui.text(message, style: good)
      some(:warning(message)) => ui.text(message, style: Style { ..bad, bold: true })
      none => {}
    }

    ui.text(summary)
  })

  var runs = List<Run>()
  for (key, action) in keys {
    runs.push(Run { text: " {key}", style: accent })
    runs.push(Run { text: " {action} ", style: muted })
  }

  ui.styled_text(runs, wraps: false)
}

fn meeting_summary(app: App, first: Seed, second: Seed) -> Text {
  round = app.bracket().meeting_round(first, second)
  names = "{seeded_name(app.teams(), first)} and {seeded_name(app.teams(), second)}"
  chance = percent(app.editor.chances.of_meeting(first, second, round))
  "{names} can first meet in {round_name(round, app.bracket().round_count())}. The chance that they do is {chance}."
}

// Returns how far a key asks to move down a column of this many items.
fn vertical_steps(count: Size) -> Int? {
  if ui.is_pressed(:up) { return -1 }
  if ui.is_pressed(:down) { return 1 }
  if ui.is_pressed(:page_up) { return -page_step }
  if ui.is_pressed(:page_down) { return page_step }
  if ui.is_pressed(:home) { return -count }
  if ui.is_pressed(:end) { return count }
  none
}

// Returns the first item to draw, so that `focus` is as near the middle as it can be.
fn scroll_start(focus: Size, count: Size, room: Int) -> Size {
  (focus - room / 2).clamp(0, max(count - room, 0))
}

// Draws text that ends just before `end`.
fn put_right(edit frame: Frame, end: Int, row: Int, text: Str, style: Style) {
  frame.put(end - tui.display_width(text), row, text, style)
}

// Pads or cuts text to exactly this many columns.
fn fitted(text: Str, width: Size) -> Text {
  shown = tui.truncate(text, width)
  shown + " ".repeat(width - tui.display_width(shown))
}

fn widest(texts: [Text]) -> Size { texts.map(text => tui.display_width(text)).max() else 0 }
