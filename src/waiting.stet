// Tells the organizer that the program is working, when a key keeps her waiting.
import screen_io { ScreenIo }
import tasks
import extra/term_ui as ui

// Anything quicker would only flicker.
const notice_delay = 250ms

// Runs a pass of the view. No frame is painted until that ends, and keys that are typed meanwhile
// wait their turn, so the notice is written straight to the terminal. That can only happen while
// the pass leaves this core free, as `cores.compute` does.
pub fn with_notice_if_slow(pass: fn()) {
  (_, was_shown) = tasks.race(() => pass(), () => show_notice_until_canceled())
  if was_shown { ui.repaint() }
}

// Returns false if it's canceled before it has shown anything.
fn show_notice_until_canceled() -> Bool {
  if tasks.sleep(notice_delay) is not :woke { return false }

  // This takes the place of the last row, which lists the keys.
  (_, rows) = ScreenIo.size()
  _ = ScreenIo.draw("\x1b[{rows};1H\x1b[0m\x1b[2K Working…")
  _ = tasks.sleep(forever)
  true
}
