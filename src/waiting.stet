// Runs slow work, and tells the organizer that the program is working while it keeps her waiting.
import cores
import screen_io { ScreenIo }
import tasks
import extra/term_ui as ui

// Anything quicker would only flicker.
const notice_delay = 250ms

// Runs the work on another core, which leaves the view's own free to draw the notice and to take a
// signal. The export and page 4 go through this, since they can take many seconds. Work that
// doesn't, such as a repair, shows no notice however long it takes.
//
// Returns none only if a signal has stopped the work, and the program is then ending.
pub fn compute(work: pure fn() -> Text) -> Text? { cores.compute(() => work()) }

// Runs a pass of the view. No frame is painted until that ends, and keys that are typed meanwhile
// wait their turn, so the notice is written straight to the terminal. That can only happen while
// the pass is waiting, as it is in `compute`.
pub fn with_notice_if_slow(pass: fn()) {
  (_, was_shown) = tasks.race(() => pass(), () => show_notice_until_canceled())
  if was_shown { ui.repaint() }
}

// Returns false if it's canceled before it has shown anything.
fn show_notice_until_canceled() -> Bool {
  if tasks.sleep(notice_delay) is not :woke { return false }

  // This takes the place of the last row, which lists the keys.
  (_, rows) = ScreenIo.size()
  _ = ScreenIo.draw("\x1b[{rows};1H\x1b[0m\x1b[2K Working…")
  _ = tasks.sleep(forever)
  true
}
