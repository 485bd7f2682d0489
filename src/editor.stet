// The bracket that's being edited, what follows from it, and its history.
import ./bracket { Bracket, Holders, Seed, Swap, moved_teams }
import ./chances { Chances, Comparison }
import ./draft { Draft }
import ./flags { Flag, Policy, all_flags, flag_for }
import ./lots
import ./standings { Team }
import ./wording

// What one edit does.
pub data Change {
  title: Text,
  effect: Comparison,
  removed_flags: List<Flag>,
  // These are new, or have moved to an earlier round.
  added_flags: List<Flag>,
}

// A draft to go back or forward to, and the edit that lies between.
data Step { draft: Frozen<Draft>, title: Text }

type Move = new_edit | undo | redo

pub type Editor {
  pub readonly teams: List<Team>,
  pub readonly draft: Draft,
  pub readonly chances: Chances,
  pub readonly standard_chances: Chances,
  pub readonly flags: List<Flag>,
  pub readonly last_change: Change? = none,
  past: List<Step> = [],
  future: List<Step> = [],
}
  claim @teams.size == @draft.bracket.team_count()
  claim every step in @past { step.draft.bracket.team_count() == @teams.size }
  claim every step in @future { step.draft.bracket.team_count() == @teams.size }
  // The chances and the flags are never out of date.
  claim identical(@chances, Chances(@teams, @draft.bracket.slots))
  claim identical(@standard_chances, Chances(@teams, Bracket.standard(@teams.size).slots))
  claim @flags == all_flags(@teams, @draft.policy, @draft.bracket)
  // Nothing moves a locked team, not even undo or redo.
  claim every method { holds_locked_teams(old @draft.bracket, @draft.bracket) }
  claim leads_to(@past, @draft) and leads_to(@future, @draft)

spec fn holds_locked_teams(before: Bracket, after: Bracket) -> Bool {
  every team, line in before.lines() {
    if before.locked.has(team) { after.lines().get(team) == line }
  }
}

spec fn can_step_between(first: Draft, second: Draft) -> Bool {
  holds_locked_teams(first.bracket, second.bracket)
    and holds_locked_teams(second.bracket, first.bracket)
}

// The steps, and then the draft, can be gone through in either direction.
spec fn leads_to(steps: [Step], draft: Draft) -> Bool {
  (steps.is_empty() or can_step_between(steps[steps.size - 1].draft.value, draft))
    and every index in 1..steps.size {
      can_step_between(steps[index - 1].draft.value, steps[index].draft.value)
    }
}

pub fn Editor.new(take teams: List<Team>, take draft: Draft) -> Editor {
  require teams.size == draft.bracket.team_count()

  Editor {
    chances: Chances(teams, draft.bracket.slots),
    standard_chances: Chances(teams, Bracket.standard(teams.size).slots),
    flags: all_flags(teams, draft.policy, draft.bracket),
    teams,
    draft,
  }
}

// Returns what a swap would do, or fails with the bracket's Refusal.
pub fn Editor.preview(self, swap: Swap, overrides_byes: Bool) -> Change {
  claim succeeds == (@draft.bracket.after(swap, overrides_byes) succeeds)

  @change_to(@draft_after(swap, overrides_byes), @swap_title(swap))
}

pub fn Editor.swap(edit self, swap: Swap, overrides_byes: Bool = false) {
  claim if succeeds {
    @draft == Draft { ..old @draft, bracket: (old @draft.bracket).after(swap, overrides_byes) }
  }

  claim if fails { identical(self, old self) }
  claim if (old self).preview(swap, overrides_byes) returns change {
    succeeds and (@draft == old @draft or identical(@last_change, some(change)))
  }

  @commit(@draft_after(swap, overrides_byes), @swap_title(swap))
}

pub fn Editor.preview_repair(self, holders: Holders) -> Change {
  @change_to(@draft_rearranged(holders), repair_title(holders))
}

pub fn Editor.repair(edit self, holders: Holders) {
  claim @draft == Draft { ..old @draft, bracket: (old @draft.bracket).rearranged(holders) }
  claim if (old self).preview_repair(holders) returns change {
    @draft == old @draft or identical(@last_change, some(change))
  }

  @commit(@draft_rearranged(holders), repair_title(holders))
}

// Returns how many teams moved.
pub fn Editor.draw_lots(edit self, finishing_place: Int) -> Size {
  // A team of that place ends on a line that its place held, and every other team stays.
  spec before = (old @draft).bracket
  claim every team, line in @draft.bracket.lines() {
    if @teams[team].finishing_place == finishing_place {
      before.slots[line] is some(holder) and @teams[holder].finishing_place == finishing_place
    } else {
      line == before.line_of(team)
    }
  }

  // Nobody wins or loses a bye by lot.
  claim every team in 0..@teams.size { @draft.bracket.has_bye(team) == before.has_bye(team) }
  claim @draft.bracket.granted_byes == before.granted_byes
    and @draft.bracket.locked == before.locked

  holders = lots.draw(@teams, @draft.bracket, finishing_place)
  moved = moved_teams(holders).size
  @commit(@draft_rearranged(holders), "A draw for place {finishing_place} that moved {moved} teams")
  moved
}

// A lock is a step of the history, so that undo takes it off before it can move that team.
pub fn Editor.toggle_lock(edit self, team: Seed) {
  claim every other: Seed {
    (@draft.bracket.locked.has(other) != (old @draft.bracket.locked).has(other)) == (other == team)
  }

  var next = copy @draft
  next.bracket.toggle_lock(team)
  verb = if next.bracket.locked.has(team) { "Locked" } else { "Unlocked" }
  @commit(next, "{verb} {wording.seeded_name(@teams, team)}")
}

pub fn Editor.set_policy(edit self, policy: Policy) {
  claim @draft.policy == policy and @draft.bracket == old @draft.bracket

  summary = wording.policy_summary(policy, @draft.bracket.round_count())
  @commit(Draft { ..@draft, policy }, "Flagging {summary}")
}

pub fn Editor.reset(edit self) {
  claim if succeeds {
    @draft
      == Draft { ..old @draft, bracket: (old @draft.bracket).after_reset(), keeps_lines: false }
  }

  next = Draft { ..@draft, bracket: @draft.bracket.after_reset(), keeps_lines: false }
  @commit(next, "Back to standard seeding")
}

// Returns false if there's nothing to undo.
pub fn Editor.undo(edit self) -> Bool {
  step = @past.last() else return false
  @adopt(step.draft.value, step.title, :undo)
  true
}

// Returns false if there's nothing to redo.
pub fn Editor.redo(edit self) -> Bool {
  step = @future.last() else return false
  @adopt(step.draft.value, step.title, :redo)
  true
}

fn Editor.draft_after(self, swap: Swap, overrides_byes: Bool) -> Draft {
  Draft { ..@draft, bracket: @draft.bracket.after(swap, overrides_byes) }
}

fn Editor.swap_title(self, swap: Swap) -> Text {
  wording.swap_name(@teams, @draft.bracket.slots, swap)
}

fn Editor.draft_rearranged(self, holders: Holders) -> Draft {
  Draft { ..@draft, bracket: @draft.bracket.rearranged(holders) }
}

fn repair_title(holders: Holders) -> Text {
  "A repair that moves {moved_teams(holders).size} teams"
}

fn Editor.commit(edit self, take next: Draft, title: Str) {
  require next.bracket.team_count() == @teams.size
  proved require can_step_between(@draft, next)
  claim @draft == old next
  claim if (old self).change_to(old next, title) returns change {
    @draft == old @draft or identical(@last_change, some(change))
  }

  if next != @draft { @adopt(next, title, :new_edit) }
}

// The history changes here too, since it has to stay in step with the draft.
fn Editor.adopt(edit self, take next: Draft, title: Str, move: Move) {
  require next.bracket.team_count() == @teams.size
  proved require match move {
    :new_edit => can_step_between(@draft, next)
    :undo => @past.last() is some(step) and step.draft.value == next
    :redo => @future.last() is some(step) and step.draft.value == next
  }

  claim @draft == old next
  claim if (old self).change_to(old next, title) returns change {
    move is :undo or identical(@last_change, some(change))
  }

  change = @change_to(next, if move is :undo { "Undone: {title}" } else { title })
  left_behind = Step { draft: Frozen.of(@draft), title }
  match move {
    :new_edit => {
      @future.clear()
      @past.push(left_behind)
    }
    :undo => {
      _ = @past.pop()
      @future.push(left_behind)
    }
    :redo => {
      _ = @future.pop()
      @past.push(left_behind)
    }
  }

  @chances = change.effect.after
  @flags = all_flags(@teams, next.policy, next.bracket)
  @last_change = change
  @draft = next
}

fn Editor.change_to(self, next: Draft, title: Str) -> Change {
  require next.bracket.team_count() == @teams.size
  claim identical(result.effect.before, @chances)
  claim identical(result.effect.after, Chances(@teams, next.bracket.slots))

  // It warns of every flagged meeting that's new or has moved to an earlier round, and of no other.
  claim every flag: Flag {
    result.added_flags.has(flag)
      == (all_flags(@teams, next.policy, next.bracket).has(flag)
        and (flag.round < @draft.bracket.meeting_round(flag.first, flag.second)
          or flag_for(@teams, @draft.policy, @draft.bracket, flag.first, flag.second) is none))
  }

  // A flag that has only moved to another round isn't removed.
  claim every flag: Flag {
    result.removed_flags.has(flag)
      == (@flags.has(flag)
        and flag_for(@teams, next.policy, next.bracket, flag.first, flag.second) is none)
  }

  Change {
    title,
    effect: Comparison { before: @chances, after: Chances(@teams, next.bracket.slots) },
    removed_flags: @flags.filter(flag => flag.is_gone_from(@teams, next.policy, next.bracket)),
    added_flags: all_flags(@teams, next.policy, next.bracket)
      .filter(flag => flag.is_new_to(@teams, @draft.policy, @draft.bracket)),
  }
}
