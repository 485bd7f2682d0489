// The dialog that lists the main keys. It leaves out c, y and n, which the last row of the screen
// offers wherever they work.
part of view

const listed_keys = [
  ("1 2 3 4 Tab", "Go to a page"),
  ("↑ ↓", "Move, as do Page Up, Page Down, Home and End"),
  ("→ ←", "Widen the selection to a branch, or narrow it"),
  ("Space Enter", "Pick up the selection (*), and then swap it"),
  ("Esc", "Put it back"),
  ("l", "Lock a team in its place (#), or unlock it"),
  ("f F", "Go to the next or previous early meeting (!)"),
  ("s", "Suggest a swap that removes it, or another"),
  ("a", "Repair the whole bracket, within finishing places"),
  ("d", "Draw lots for the selected team's finishing place"),
  ("+ -", "Flag rematches in more or fewer rounds"),
  ("t", "Keep the top 2, 4, 8… seeds apart"),
  ("u r", "Undo and redo"),
  ("R", "Go back to standard seeding"),
  ("e", "Export the bracket and its notes"),
  ("q", "Quit"),
]

fn help_dialog(edit app: App) {
  ui.dialog("help", "Keys (Esc closes this)", width: :fixed(66), () => {
    for (key, action) in listed_keys {
      ui.styled_text([Run { text: fitted(key, 13), style: accent }, Run { text: action }])
    }

    if ui.is_pressed(:escape) or ui.is_pressed(:char('?')) or ui.is_pressed(:char('q')) {
      app.shows_help = false
    }
  })
}
