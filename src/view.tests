// A Session runs the view with no terminal.
import ./editor { Draft, Editor }
import ./samples { teams_in_groups }

const up = "\x1b[A"
const down = "\x1b[B"
const right = "\x1b[C"
const end_key = "\x1b[F"

// The teams are in three groups. With eight, the bracket is 1 8 4 5 2 7 3 6, and 3 has played 6.
fn new_app(team_count: Size) -> App {
  App { editor: Editor(teams_in_groups(team_count, 3), Draft.standard(team_count)) }
}

fn render(edit session: ui.Session, edit state: App) -> Frame {
  session.render((edit provider) => with ui.View = edit provider { show(edit state) })
}

fn after_keys(team_count: Size, keys: Str) -> (App, Frame) {
  var state = new_app(team_count), session = ui.Session.new((80, 24))
  session.send_keys(keys, uses_alt: false)
  frame = render(edit session, edit state)
  (state, frame)
}

fn screen_after(team_count: Size, keys: Str) -> Text { after_keys(team_count, keys).1.text() }

test "sixteen teams fit on a small screen, with the chances of the one at the cursor" {
  screen = screen_after(16, down)
  for seed in 1..=16 { expect screen.contains("{seed} T{seed} ") }
  expect screen.contains("T16 (16), rated 1250: QF 1.3%")
}

test "a larger bracket scrolls to the cursor, which stops at the ends" {
  expect screen_after(64, up).contains("> 1 T1 ")
  expect screen_after(64, end_key + down).contains(">43 T43 ")
}

test "the selection widens to a branch, and moves by branches" {
  expect screen_after(8, right + down).contains("Selected: [T4 (4), T5 (5)]")
  expect screen_after(6, down).contains("Selected: the bye of T1 (1)")
}
