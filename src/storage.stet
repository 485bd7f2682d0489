// The files that the program reads and writes.
import io
import ./editor { Draft, Editor }
import ./report
import ./standings { seeded_teams }

pub data Files { standings: Path, export: Path }
pub data Failure { message: Text }

fn failure(error: io.Error) -> Failure { Failure { message: "{error.unquoted()}" } }

pub fn Files.open(self, last_place: Int?) -> Editor {
  text = io.read_text(@standings) catch e { fail failure(e) }
  teams = seeded_teams(text, last_place) catch e {
    fail Failure { message: "{@standings.display()}: {e.message}" }
  }

  Editor(teams, Draft.standard(teams.size))
}

pub fn Files.write_export(self, editor: Editor) {
  is_input = io.is_same_file(@export, @standings) catch e { fail failure(e) }
  if is_input {
    fail Failure { message: "that would overwrite {@standings.display()}" }
  }

  text = report.export_text(editor.teams, editor.draft.policy, editor.draft.bracket)
  io.save(@export, text) catch e { fail failure(e) }
}
