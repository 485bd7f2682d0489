// The state of the interface, and what the organizer can do to it. It knows nothing of the screen.
import ./bracket { Bracket, Place, Seed }
import ./editor { Editor }
import ./standings { Team }

pub data App {
  editor: Editor,
  cursor: Place = 0,
  // The selection is the branch of this many places around the cursor.
  width: Size = 1,
}

pub fn App.bracket(self) -> read Bracket { @editor.draft.bracket }
pub fn App.teams(self) -> [Team] { @editor.teams }
pub fn App.team_at_cursor(self) -> Seed? { @bracket().slots[@cursor] }
pub fn App.is_selected(self, place: Place) -> Bool { place / @width == @cursor / @width }

// Moves by whole branches, and stops at either end.
pub fn App.move_cursor(edit self, branches: Int) {
  branch = (@cursor / @width + branches).clamp(0, @bracket().size() / @width - 1)
  @cursor = branch * @width + @cursor % @width
}

pub fn App.widen(edit self) { @width = min(2 * @width, @bracket().size() / 2) }
pub fn App.narrow(edit self) { @width = max(@width / 2, 1) }
