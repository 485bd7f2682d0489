// The files that the program reads and writes.
import io
import json { Json }
import unicode
import ./editor { Draft, Editor }
import ./report
import ./standings { Team, seeded_teams }

pub data Files { standings: Path, draft: Path, export: Path }
pub data Failure { message: Text }

// A draft knows teams by their seeds, so it only makes sense with the names in this order.
data SavedDraft { seeding: List<Text>, draft: Draft }

SavedDraft is Json { is_saved = true }

fn failure(error: io.Error) -> Failure { Failure { message: "{error.unquoted()}" } }
fn names(teams: [Team]) -> List<Text> { teams.map(team => team.name) }

// Reads the standings, and carries on from the draft if there is one.
pub fn Files.open(self, last_place: Int?) -> Editor {
  text = io.read_text(@standings) catch e { fail failure(e) }
  teams = seeded_teams(text, last_place) catch e {
    fail Failure { message: "{@standings.display()}: {e.message}" }
  }

  Editor(teams, @read_draft(teams))
}

fn Files.read_draft(self, teams: [Team]) -> Draft {
  if is_same_file(@draft, @standings) {
    fail Failure {
      message: "{@draft.display()} has the standings, so name another file with --draft",
    }
  }

  bytes = io.read(@draft) catch e {
    if e.reason is :missing { return Draft.standard(teams.size) }
    fail failure(e)
  }

  saved = json.decode_strict<SavedDraft>(bytes) catch e { fail @unusable_draft("is damaged ({e})") }
  if saved.seeding.map(unicode.name_key) != names(teams).map(unicode.name_key) {
    fail @unusable_draft("is for other teams or seeds")
  }

  draft = saved.draft
  if draft.bracket.team_count() != teams.size or not draft.policy.fits(draft.bracket) {
    fail @unusable_draft("is damaged")
  }

  draft
}

fn Files.unusable_draft(self, problem: Str) -> Failure {
  Failure {
    message: "{@draft.display()} {problem}. To start again, remove it or name another with --draft",
  }
}

pub fn Files.write_draft(self, editor: Editor) { @save(editor.teams, editor.draft) }

fn Files.save(self, teams: [Team], draft: Draft) {
  saved = SavedDraft { seeding: names(teams), draft }
  io.save(@draft, json.encode(saved)) catch e { fail failure(e) }
}

pub fn Files.write_export(self, editor: Editor) {
  if is_same_file(@export, @standings) { fail would_overwrite(@standings) }

  // The draft may not have been saved yet, and only is_within compares the names of missing files.
  has_drafts_name = io.is_within(@export, @draft) catch e { fail failure(e) }
  if has_drafts_name or is_same_file(@export, @draft) { fail would_overwrite(@draft) }

  text = report.export_text(editor.teams, editor.draft.policy, editor.draft.bracket)
  io.save(@export, text) catch e { fail failure(e) }

  // A link to a missing file can't be compared until that exists. So if the export has just become
  // the draft, there was none, which is the same as a standard one.
  if is_same_file(@export, @draft) {
    @save(editor.teams, Draft.standard(editor.teams.size))
    fail would_overwrite(@draft)
  }
}

fn would_overwrite(file: Path) -> Failure {
  Failure { message: "that would overwrite {file.display()}" }
}

fn is_same_file(first: Path, second: Path) -> Bool {
  io.is_same_file(first, second) catch e { fail failure(e) }
}
