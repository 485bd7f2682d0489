// The state of the interface, and what the organizer can do to it. It knows nothing of the screen.
import ./bracket { Bracket, Line, Refusal, Seed, Swap }
import ./chances { Comparison }
import ./draft { Draft }
import ./editor { Change, Editor }
import ./flags { Flag, Policy, all_flags }
import ./lots { Pots }
import ./repair { Repair, find_repair }
import ./report
import ./reseeding { SeedChange }
import ./standings { Team }
import ./suggestions { suggestions }
import ./waiting
import ./wording { seeded_name }

pub table Page | key: Char | title: Str {
  bracket      | '1'       | "Bracket"
  chances      | '2'       | "Chances"
  meetings     | '3'       | "Meetings"
  notes        | '4'       | "Notes"
}

pub type Mode =
  | browsing
  | holding(Line)  // The branch around this line has been picked up.
  | confirming_bye(Swap)
  | suggesting(swaps: List<Swap>, shown: Size)
  | repairing(Proposal)

// Its change isn't kept as the app's preview, since only the bracket's page may show it.
pub data Proposal { repair: Repair, change: Change, remaining_flags: List<Flag> }

// The text of page 4, and the draft that it was written for.
pub data Notes { draft: Draft, rows: List<Text> }

pub type Notice = done(Text) | warning(Text)

// The view runs several times for each key, so whatever takes time to work out is kept here. The
// preview, the suggestions and a proposed repair are for the bracket as it stands, so every edit
// calls `cancel` to drop them. The notes know their own draft, so no edit has to think of them.
pub data App {
  editor: Editor,
  page: Page = :bracket,
  shows_help: Bool = false,
  notice: Notice? = none,

  // How the seeds have changed since the draft was saved.
  seed_changes: List<SeedChange> = [],
  // Those changes have left these teams with a bye, or without one, that takes an override.
  unconfirmed_byes: List<Seed> = [],

  cursor: Line = 0,
  // The selection is the branch of this many lines around the cursor.
  width: Size = 1,
  mode: Mode = :browsing,
  chosen_flag: Size = 0,
  // What the proposed swap would do.
  preview: Change? = none,

  // These are for the pages of chances and meetings.
  row_team: Seed = 0,
  column_team: Seed = 1,
  round_column: Size = 0,
  compares_last_change: Bool = false,

  // These are only written while their page is open, since that's slow.
  notes: Frozen<Notes>? = none,
}

pub fn App.new(take editor: Editor, take seed_changes: List<SeedChange>) -> App {
  claim every change in result.seed_changes {
    if change.needs_override(result.bracket()) { result.unconfirmed_byes.has(change.now) }
  }

  unconfirmed_byes = seed_changes
    .filter(change => change.needs_override(editor.draft.bracket))
    .map(change => change.now)
  App { editor, seed_changes, unconfirmed_byes }
}

pub fn App.awaits_answer(self) -> Bool { not @unconfirmed_byes.is_empty() }
pub fn App.bracket(self) -> read Bracket { @editor.draft.bracket }
pub fn App.teams(self) -> [Team] { @editor.teams }
pub fn App.team_at_cursor(self) -> Seed? { @bracket().slots[@cursor] }
pub fn App.is_selected(self, line: Line) -> Bool { line / @width == @cursor / @width }

// Returns a line on the side of the proposed swap that the cursor isn't on.
pub fn App.held_line(self) -> Line? {
  if @mode is :holding(line) { line } else { @proposed_swap()?.first }
}

pub fn App.is_held(self, line: Line) -> Bool {
  @held_line() is some(held) and line / @width == held / @width
}

pub fn App.proposed_swap(self) -> Swap? {
  match @mode {
    :browsing | :repairing(_) => none
    :holding(line) if @is_selected(line) => none
    :holding(line) => Swap {
      first: line.round_down(@width),
      second: @cursor.round_down(@width),
      width: @width,
    }
    :confirming_bye(swap) => swap
    :suggesting(swaps, shown) => swaps[shown]
  }
}

// The choice goes back to the top if edits have made the list too short for it.
pub fn App.flag_index(self) -> Size {
  if @chosen_flag < @editor.flags.size { @chosen_flag } else { 0 }
}

pub fn App.current_flag(self) -> Flag? { @editor.flags.get(@flag_index()) }

// Returns what the page of chances compares. A proposed swap comes before anything else.
pub fn App.comparison(self) -> Comparison {
  if @preview is some(change) { return change.effect }
  before = if @compares_last_change {
    @editor.last_change?.effect.before else @editor.chances
  } else {
    @editor.standard_chances
  }

  Comparison { before, after: @editor.chances }
}

// The view calls this after every key, whatever that did to the draft or the page.
pub fn App.update_notes(edit self) {
  if @page is not :notes {
    @notes = none
  } else if @notes?.draft != @editor.draft {
    text =
      waiting.compute(() => report.notes(@teams(), @editor.draft.policy, @bracket())) else return
    @notes = Frozen.of(Notes { draft: @editor.draft, rows: text.lines().map(row => Text(row)) })
  }
}

pub fn App.note_rows(self) -> [Text] {
  if @notes is some(notes) { notes.rows } else { [] }
}

pub fn App.move_row(edit self, steps: Int) {
  @row_team = (@row_team + steps).clamp(0, @teams().size - 1)
}

pub fn App.move_column(edit self, steps: Int) {
  @column_team = (@column_team + steps).clamp(0, @teams().size - 1)
}

pub fn App.move_round(edit self, steps: Int) {
  @round_column = (@round_column + steps).clamp(0, @bracket().round_count() - 1)
}

// Moves by whole branches, and stops at either end.
pub fn App.move_cursor(edit self, branches: Int) {
  branch = (@cursor / @width + branches).clamp(0, @bracket().size() / @width - 1)
  @cursor = branch * @width + @cursor % @width
  @update_preview()
}

pub fn App.widen(edit self) {
  @width = min(2 * @width, @bracket().size() / 2)
  @update_preview()
}

pub fn App.narrow(edit self) {
  @width = max(@width / 2, 1)
  @update_preview()
}

pub fn App.cancel(edit self) {
  @mode = :browsing
  @preview = none
}

// Picks up the selection, or makes the swap that's proposed.
pub fn App.pick_or_swap(edit self) {
  if @mode is :browsing | :repairing(_) {
    @mode = :holding(@cursor)
  } else {
    @make_swap(overrides_byes: false)
  }
}

pub fn App.confirm_bye(edit self) { @make_swap(overrides_byes: true) }

pub fn App.toggle_lock(edit self) {
  if @width > 1 { return @warn("Narrow the selection to one team to lock it.") }
  team = @team_at_cursor() else return @warn("A bye can't be locked.")
  @cancel()
  @editor.toggle_lock(team)
}

pub fn App.step_flag(edit self, steps: Int) {
  @cancel()
  if @editor.flags.is_empty() { return @warn("Nothing is flagged.") }

  @chosen_flag = (@flag_index() + steps).floor_mod(@editor.flags.size)
  flag = @editor.flags[@chosen_flag]
  (@cursor, @width) = (@bracket().line_of(flag.second), 1)
  @warn(wording.flag_note(@teams(), flag, @bracket().round_count()))
}

// Proposes the best swap for the current flag, or the next best if one is already proposed.
pub fn App.suggest(edit self) {
  flag = @current_flag() else return @warn("Nothing is flagged.")
  if @mode is :suggesting(swaps, shown) {
    @mode = :suggesting(swaps, (shown + 1) % swaps.size)
  } else {
    @cancel()
    found = suggestions(@teams(), @editor.draft.policy, @bracket(), flag)
    if found.is_empty() {
      pair = wording.pair_name(@teams(), flag)
      return @warn(
        "No one swap removes {pair} without another early meeting, a locked team moving or a bye changing hands."
      )
    }

    @mode = :suggesting(found, 0)
  }

  if @proposed_swap() is some(swap) { (@cursor, @width) = (swap.second, swap.width) }
  @update_preview()
}

pub fn App.propose_repair(edit self) {
  if @mode is :repairing(_) { return }
  @cancel()
  if @editor.flags.is_empty() { return @warn("Nothing is flagged.") }

  policy = @editor.draft.policy
  match find_repair(@teams(), policy, @bracket()) {
    :found(found) => @mode = :repairing(Proposal {
      change: @editor.preview_repair(found.holders),
      remaining_flags: all_flags(@teams(), policy, @bracket().rearranged(found.holders)),
      repair: found,
    })
    :none_exists => @warn("No repair exists within finishing places, locks and byes.")
    :none_found =>
      @warn("No repair was found, but there were too many arrangements to try them all.")
  }
}

pub fn App.make_repair(edit self) {
  if @mode is :repairing(proposal) { @editor.repair(proposal.repair.holders) }
  @cancel()
}

pub fn App.draw_lots(edit self) {
  @cancel()
  selected = if @width == 1 { @team_at_cursor() } else { none }
  team = selected else return @warn("Select one team, to draw lots for its finishing place.")

  finishing_place = @teams()[team].finishing_place
  pots = Pots(@teams(), @bracket(), finishing_place)
  limits = draw_limits(pots)
  if not pots.can_move_anyone() {
    return @warn("{seeded_name(@teams(), team)} has nobody to draw lots with.{limits}")
  }

  moved = @editor.draw_lots(finishing_place)
  if moved == 0 {
    return @warn(
      "Every team drew its own line in place {finishing_place}, so nothing changed.{limits}"
    )
  }

  @notice = :done("Drew lots for place {finishing_place}, and {moved} teams moved.{limits}")
}

// Returns sentences to add to a notice, if the place isn't all in one pot.
fn draw_limits(pots: Pots) -> Text {
  var text = ""
  if not pots.locked.is_empty() { text.add(" Locked teams stay out of the draw.") }
  if not pots.with_byes.is_empty() and not pots.without_byes.is_empty() {
    text.add(" Teams with byes draw only among themselves.")
  }

  text
}

// The final is never early, since no swap could put a meeting later.
pub fn App.change_early_rounds(edit self, change: Int) {
  policy = @editor.draft.policy
  early_rounds = (policy.early_rounds + change).clamp(0, @bracket().round_count() - 1)
  @cancel()
  @editor.set_policy(Policy { ..policy, early_rounds })
}

// Doubles the number of top seeds, and goes back to two after half of the bracket.
pub fn App.cycle_top_seeds(edit self) {
  policy = @editor.draft.policy
  top_seeds = if policy.top_seeds < @bracket().size() / 2 { 2 * policy.top_seeds } else { 2 }
  @cancel()
  @editor.set_policy(Policy { ..policy, top_seeds })
}

pub fn App.undo(edit self) {
  @cancel()
  if not @editor.undo() { @warn("There's nothing to undo.") }
}

pub fn App.redo(edit self) {
  @cancel()
  if not @editor.redo() { @warn("There's nothing to redo.") }
}

pub fn App.reset(edit self) {
  @cancel()
  before = @editor.draft
  @editor.reset() catch refusal { return @explain(refusal) }

  // A reset that changes nothing isn't in the history, so u would undo some other edit.
  if @editor.draft == before { return @warn("The bracket already has standard seeding.") }
  @notice = :done("Back to standard seeding. Press u to undo that and bring your work back.")
}

pub fn App.warn(edit self, message: Str) { @notice = :warning(message) }

fn App.make_swap(edit self, overrides_byes: Bool) {
  swap = @proposed_swap() else return @cancel()
  @editor.swap(swap, overrides_byes) catch refusal {
    if refusal is :needs_bye_override(_) { @mode = :confirming_bye(swap) }
    return @explain(refusal)
  }

  @cancel()
}

// A swap that only needs an override has both a preview and a warning.
fn App.update_preview(edit self) {
  @preview = none
  swap = @proposed_swap() else return
  _ = @bracket().after(swap) catch refusal { @explain(refusal) }
  @preview = @editor.preview(swap, overrides_byes: true) catch _ { return }
}

fn App.explain(edit self, refusal: Refusal) {
  @warn(match refusal {
    :moves_locked_team(team) => "{seeded_name(@teams(), team)} is locked."
    :bye_faces_bye => "Two byes can't face each other."
    :needs_bye_override(team) if @bracket().has_bye(team) =>
      "{seeded_name(@teams(), team)} would lose the bye that it earned, so this takes an override."
    :needs_bye_override(team) =>
      "{seeded_name(@teams(), team)} isn't seeded high enough for a bye, so this takes an override."
  })
}
