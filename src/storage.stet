// The files that the program reads and writes.
import cores
import io
import json { Json }
import unicode
import ./editor { Draft, Editor }
import ./report
import ./reseeding { Reseeding, SeedChange }
import ./reservation { Reservation, have_same_target }
import ./standings { Team, smallest_advance_for, seeded_teams }

pub data Files { standings: Path, draft: Path, export: Path }
pub data Failure { message: Text }

// Other runs are kept from the draft for as long as the reservation is kept.
pub data Opened { editor: Editor, seed_changes: List<SeedChange>, reservation: Reservation }

// A draft knows teams by their seeds, so it only makes sense with the names in this order.
data SavedDraft { seeding: List<Text>, draft: Draft }

SavedDraft is Json { is_saved = true }

fn failure(error: io.Error) -> Failure { Failure { message: "{error.unquoted()}" } }
fn names(teams: [Team]) -> List<Text> { teams.map(team => team.name) }

// Reads the standings, and carries on from the draft if there is one.
pub fn Files.open(self, advance: Int?) -> Opened {
  text = io.read_text(@standings) catch e { fail failure(e) }
  teams = seeded_teams(text, advance) catch e {
    // Whatever is wrong with the draft can wait until the standings are mended.
    saved = @read_saved() catch _ { none }
    advice = saved?.advice(text).map(found => ". {found}") else ""
    fail Failure { message: "{@standings.display()}: {e.message}{advice}" }
  }

  // This comes first, or another run could save and quit after the draft had been read.
  reserved = reserve(@draft, shared: false)
  (draft, seed_changes) = @read_draft(teams, text)
  Opened { editor: Editor(teams, draft), seed_changes, reservation: reserved }
}

fn reserve(file: Path, shared: Bool) -> Reservation {
  Reservation(file, shared) catch e {
    if e.reason is :busy {
      fail Failure { message: "{file.display()} is in use by another run" }
    }

    fail failure(e)
  }
}

// Returns the draft under today's seeds, and how those differ from the ones that were saved.
fn Files.read_draft(self, teams: [Team], standings_text: Str) -> (Draft, List<SeedChange>) {
  saved = @read_saved() else return (Draft.standard(teams.size), [])
  seeds = saved.reseeding(teams) else {
    advice = saved.advice(standings_text) else fail @unusable_draft("is for other teams")
    fail Failure { message: "{@draft.display()} has a different number of teams. {advice}" }
  }

  if saved.is_damaged() { fail @unusable_draft("is damaged") }
  (seeds.applied_to(saved.draft), seeds.changes())
}

// Returns none if there's no draft yet.
fn Files.read_saved(self) -> SavedDraft? {
  if is_same_file(@draft, @standings) {
    fail Failure {
      message: "{@draft.display()} has the standings, so name another file with --draft",
    }
  }

  bytes = io.read(@draft) catch e {
    if e.reason is :missing { return none }
    fail failure(e)
  }

  json.decode_strict<SavedDraft>(bytes) catch e { fail @unusable_draft("is damaged ({e})") }
}

fn SavedDraft.reseeding(self, teams: [Team]) -> Reseeding? {
  Reseeding.between(@seeding.map(unicode.name_key), names(teams).map(unicode.name_key))
}

fn SavedDraft.is_damaged(self) -> Bool {
  @draft.bracket.team_count() != @seeding.size or not @draft.policy.fits(@draft.bracket)
}

// Says how to open the draft with these standings, or returns none if no --advance would.
fn SavedDraft.advice(self, standings_text: Str) -> Text? {
  everyone = seeded_teams(standings_text) catch _ { return none }
  if @is_damaged() { return none }
  if @reseeding(everyone) is not none { return "The draft opens without --advance" }

  // Teams are seeded by place, so any --advance takes some number of the best seeds.
  advance = smallest_advance_for(everyone.first_items(@seeding.size))
  advancing = seeded_teams(standings_text, advance) catch _ { return none }
  @reseeding(advancing).map(_ => "The draft opens with --advance {advance}")
}

fn Files.unusable_draft(self, problem: Str) -> Failure {
  Failure {
    message: "{@draft.display()} {problem}. To start again, remove it or name another with --draft",
  }
}

pub fn Files.write_draft(self, editor: Editor) {
  saved = SavedDraft { seeding: names(editor.teams), draft: editor.draft }
  io.save(@draft, json.encode(saved)) catch e { fail failure(e) }
}

pub fn Files.write_export(self, editor: Editor) {
  if is_same_file(@export, @standings) { fail would_overwrite(@standings) }

  has_drafts_name = have_same_target(@export, @draft) catch e { fail failure(e) }
  if has_drafts_name or is_same_file(@export, @draft) { fail would_overwrite(@draft) }

  // The file may be another run's draft.
  _reserved = reserve(@export, shared: true)
  text = cores.compute(
    () => report.export_text(editor.teams, editor.draft.policy, editor.draft.bracket)
  ) else fail Failure { message: "it was interrupted" }
  io.save(@export, text) catch e { fail failure(e) }
}

fn would_overwrite(file: Path) -> Failure {
  Failure { message: "that would overwrite {file.display()}" }
}

fn is_same_file(first: Path, second: Path) -> Bool {
  io.is_same_file(first, second) catch e { fail failure(e) }
}
