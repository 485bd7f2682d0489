// The files that the program reads and writes.
import io
import json { Json }
import unicode
import ./draft { Draft }
import ./editor { Editor }
import ./report
import ./reseeding { Reseeding, SeedChange }
import ./reservation { Reservation, have_same_target }
import ./standings { Team, seeded_teams, smallest_advance_for }
import ./waiting

pub data Files { standings: Path, draft: Path, export: Path }
pub data Failure { message: Text }

// Other runs are kept from the draft for as long as the reservation is kept.
pub data Opened { editor: Editor, seed_changes: List<SeedChange>, reservation: Reservation }

// A draft knows teams by their seeds, so it only makes sense with the names in this order.
data SavedDraft { seeding: List<Text>, draft: Draft }

SavedDraft is Json { is_saved = true }

// Why a run can't start from these standings and this draft.
type Problem = invalid_standings(Text) | other_teams | damaged

fn failure(error: io.Error) -> Failure { Failure { message: "{error.unquoted()}" } }
fn names(teams: [Team]) -> List<Text> { teams.map(team => team.name) }

// Reads the standings, and carries on from the draft if there is one. Refusals come in this order:
// a mistake in the standings, and then a draft that's in use, can't be read, is for other teams or
// is damaged.
pub fn Files.open(self, advance: Int?) -> Opened {
  text = io.read_text(@standings) catch e { fail failure(e) }
  teams = seeded_teams(text, advance) catch e {
    // The draft is only wanted for advice. Anything wrong with it can wait for sound standings.
    fail @refusal(:invalid_standings(e.message), text, @read_saved() catch _ { none })
  }

  // This comes before the reading, or another run could save and quit in between.
  reservation = reserve(@draft, shared: false)
  saved = @read_saved() else return Opened {
    editor: Editor(teams, Draft.standard(teams.size)),
    seed_changes: [],
    reservation,
  }

  seeds = saved.reseeding(teams) catch problem { fail @refusal(problem, text, saved) }
  Opened {
    editor: Editor(teams, seeds.applied_to(saved.draft)),
    seed_changes: seeds.changes(),
    reservation,
  }
}

// Words the problem, and says which --advance opens the draft if any does.
fn Files.refusal(self, problem: Problem, standings_text: Str, saved: SavedDraft?) -> Failure {
  match (problem, saved?.advice(standings_text)) {
    (:invalid_standings(mistake), none) => Failure { message: "{@standings.display()}: {mistake}" }
    (:invalid_standings(mistake), some(advice)) => Failure {
      message: "{@standings.display()}: {mistake}. {advice}",
    }
    (:other_teams, none) => @unusable_draft("is for other teams")
    (:other_teams, some(advice)) => Failure {
      message: "{@draft.display()} has a different number of teams. {advice}",
    }
    (:damaged, _) => @unusable_draft("is damaged")
  }
}

fn Files.unusable_draft(self, problem: Str) -> Failure {
  Failure {
    message: "{@draft.display()} {problem}. To start again, remove it or name another with --draft",
  }
}

// Returns none if there's no draft yet.
fn Files.read_saved(self) -> SavedDraft? {
  if is_same_file(@draft, @standings) {
    fail Failure {
      message: "{@draft.display()} has the standings, so name another file with --draft",
    }
  }

  bytes = io.read(@draft) catch e {
    if e.reason is :missing { return none }
    fail failure(e)
  }

  json.decode_strict<SavedDraft>(bytes) catch e { fail @unusable_draft("is damaged ({e})") }
}

// Returns how the saved seeds become today's, or fails with the Problem that keeps the draft shut.
fn SavedDraft.reseeding(self, teams: [Team]) -> Reseeding {
  seeds = Reseeding.between(@seeding.map(unicode.name_key), names(teams).map(unicode.name_key))
    else fail Problem.other_teams
  if @draft.bracket.team_count() != @seeding.size or not @draft.policy.fits(@draft.bracket) {
    fail Problem.damaged
  }

  seeds
}

// Says how to open the draft with these standings, or returns none if no --advance would.
fn SavedDraft.advice(self, standings_text: Str) -> Text? {
  everyone = seeded_teams(standings_text) catch _ { return none }
  if @opens_with(everyone) { return "The draft opens without --advance" }

  // Teams are seeded by place, so any --advance takes some number of the best seeds.
  advance = smallest_advance_for(everyone.first_items(@seeding.size))
  advancing = seeded_teams(standings_text, advance) catch _ { return none }
  if @opens_with(advancing) { "The draft opens with --advance {advance}" } else { none }
}

fn SavedDraft.opens_with(self, teams: [Team]) -> Bool {
  _ = @reseeding(teams) catch _ { return false }
  true
}

fn reserve(file: Path, shared: Bool) -> Reservation {
  Reservation(file, shared) catch e {
    if e.reason is :busy {
      fail Failure { message: "{file.display()} is in use by another run" }
    }

    fail failure(e)
  }
}

pub fn Files.write_draft(self, editor: Editor) {
  saved = SavedDraft { seeding: names(editor.teams), draft: editor.draft }
  io.save(@draft, json.encode(saved)) catch e { fail failure(e) }
}

pub fn Files.write_export(self, editor: Editor) {
  if is_same_file(@export, @standings) { fail would_overwrite(@standings) }

  has_drafts_name = have_same_target(@export, @draft) catch e { fail failure(e) }
  if has_drafts_name or is_same_file(@export, @draft) { fail would_overwrite(@draft) }

  // The file may be another run's draft.
  _reserved = reserve(@export, shared: true)
  text = waiting.compute(
    () => report.export_text(editor.teams, editor.draft.policy, editor.draft.bracket)
  ) else fail Failure { message: "it was interrupted" }
  io.save(@export, text) catch e { fail failure(e) }
}

fn would_overwrite(file: Path) -> Failure {
  Failure { message: "that would overwrite {file.display()}" }
}

fn is_same_file(first: Path, second: Path) -> Bool {
  io.is_same_file(first, second) catch e { fail failure(e) }
}
