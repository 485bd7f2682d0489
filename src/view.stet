// What the screen shows, and what each key does. Each page has a part of its own.
part view_bracket

import extra/term_ui as ui
import extra/tui { Frame, Style }
import ./app { App }
import ./bracket { Place, Round }
import ./tree { Tree }
import ./wording { percent, round_heading, seeded_name }

const muted = Style { dim: true }
const accent = Style { color: :cyan, bold: true }

// Page Up and Page Down move this many steps.
const page_step = 8

pub fn show(edit app: App) {
  bracket_page(edit app)
  if ui.is_pressed(:char('q'), help: "quit") { ui.quit() }
  ui.key_help()
}

// Returns how far a key asks to move down a column of this many items.
fn vertical_steps(count: Size) -> Int? {
  if ui.is_pressed(:up) { return -1 }
  if ui.is_pressed(:down) { return 1 }
  if ui.is_pressed(:page_up) { return -page_step }
  if ui.is_pressed(:page_down) { return page_step }
  if ui.is_pressed(:home) { return -count }
  if ui.is_pressed(:end) { return count }
  none
}

// Returns the first item to draw, so that `focus` is as near the middle as it can be.
fn scroll_start(focus: Size, count: Size, room: Int) -> Size {
  (focus - room / 2).clamp(0, max(count - room, 0))
}

// Draws text that ends just before `end`.
fn put_right(edit frame: Frame, end: Int, row: Int, text: Str, style: Style) {
  frame.put(end - tui.display_width(text), row, text, style)
}

// Pads or cuts text to exactly this many columns.
fn fitted(text: Str, width: Size) -> Text {
  shown = tui.truncate(text, width)
  shown + " ".repeat(width - tui.display_width(shown))
}

fn widest(texts: [Text]) -> Size { texts.map(text => tui.display_width(text)).max() else 0 }
