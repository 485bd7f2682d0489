// The files that the program reads and writes.
import io
import json { Json }
import unicode
import ./editor { Draft, Editor }
import ./report
import ./reseeding { Reseeding, SeedChange }
import ./reservation { Reservation, have_same_target }
import ./standings { Team, seeded_teams }

pub data Files { standings: Path, draft: Path, export: Path }
pub data Failure { message: Text }

// Other runs are kept from the draft for as long as the reservation is kept.
pub data Opened { editor: Editor, seed_changes: List<SeedChange>, reservation: Reservation }

// A draft knows teams by their seeds, so it only makes sense with the names in this order.
data SavedDraft { seeding: List<Text>, draft: Draft }

SavedDraft is Json { is_saved = true }

fn failure(error: io.Error) -> Failure { Failure { message: "{error.unquoted()}" } }
fn names(teams: [Team]) -> List<Text> { teams.map(team => team.name) }

// Reads the standings, and carries on from the draft if there is one.
pub fn Files.open(self, last_place: Int?) -> Opened {
  text = io.read_text(@standings) catch e { fail failure(e) }
  teams = seeded_teams(text, last_place) catch e {
    fail Failure { message: "{@standings.display()}: {e.message}" }
  }

  // This comes first, or another run could save and quit after the draft had been read.
  reserved = reserve(@draft, shared: false)
  (draft, seed_changes) = @read_draft(teams)
  Opened { editor: Editor(teams, draft), seed_changes, reservation: reserved }
}

fn reserve(file: Path, shared: Bool) -> Reservation {
  Reservation(file, shared) catch e {
    if e.reason is :busy {
      fail Failure { message: "{file.display()} is in use by another run" }
    }

    fail failure(e)
  }
}

// Returns the draft under today's seeds, and how those differ from the ones that were saved.
fn Files.read_draft(self, teams: [Team]) -> (Draft, List<SeedChange>) {
  if is_same_file(@draft, @standings) {
    fail Failure {
      message: "{@draft.display()} has the standings, so name another file with --draft",
    }
  }

  bytes = io.read(@draft) catch e {
    if e.reason is :missing { return (Draft.standard(teams.size), []) }
    fail failure(e)
  }

  saved = json.decode_strict<SavedDraft>(bytes) catch e { fail @unusable_draft("is damaged ({e})") }
  seeds = Reseeding.between(saved.seeding.map(unicode.name_key), names(teams).map(unicode.name_key))
    else fail @unusable_draft("is for other teams")

  draft = saved.draft
  if draft.bracket.team_count() != teams.size or not draft.policy.fits(draft.bracket) {
    fail @unusable_draft("is damaged")
  }

  (seeds.applied_to(draft), seeds.changes())
}

fn Files.unusable_draft(self, problem: Str) -> Failure {
  Failure {
    message: "{@draft.display()} {problem}. To start again, remove it or name another with --draft",
  }
}

pub fn Files.write_draft(self, editor: Editor) {
  saved = SavedDraft { seeding: names(editor.teams), draft: editor.draft }
  io.save(@draft, json.encode(saved)) catch e { fail failure(e) }
}

pub fn Files.write_export(self, editor: Editor) {
  if is_same_file(@export, @standings) { fail would_overwrite(@standings) }

  has_drafts_name = have_same_target(@export, @draft) catch e { fail failure(e) }
  if has_drafts_name or is_same_file(@export, @draft) { fail would_overwrite(@draft) }

  // The file may be another run's draft.
  _reserved = reserve(@export, shared: true)
  text = report.export_text(editor.teams, editor.draft.policy, editor.draft.bracket)
  io.save(@export, text) catch e { fail failure(e) }
}

fn would_overwrite(file: Path) -> Failure {
  Failure { message: "that would overwrite {file.display()}" }
}

fn is_same_file(first: Path, second: Path) -> Bool {
  io.is_same_file(first, second) catch e { fail failure(e) }
}
