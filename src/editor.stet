// The bracket that's being edited, what follows from it, and its history.
import ./bracket { Bracket, Seed, Swap }
import ./chances { Chances, Comparison }
import ./flags { Flag, Policy, all_flags, flag_for }
import ./standings { Team }
import ./wording

// All that the organizer has decided.
pub data Draft { bracket: Bracket, policy: Policy }

// What one edit does.
pub data Change {
  title: Text,
  effect: Comparison,
  removed_flags: List<Flag>,
  // These are new, or have moved to an earlier round.
  added_flags: List<Flag>,
}

// A draft to go back or forward to, and the edit that lies between.
data Step { draft: Frozen<Draft>, title: Text }

pub type Editor {
  pub readonly teams: List<Team>,
  pub readonly draft: Draft,
  pub readonly chances: Chances,
  pub readonly standard_chances: Chances,
  pub readonly flags: List<Flag>,
  pub readonly last_change: Change? = none,
  past: List<Step> = [],
  future: List<Step> = [],
}
  claim @teams.size == @draft.bracket.team_count()
  claim every step in @past { step.draft.bracket.team_count() == @teams.size }
  claim every step in @future { step.draft.bracket.team_count() == @teams.size }
  // The chances and the flags are never out of date.
  claim identical(@chances, Chances(@teams, @draft.bracket.slots))
  claim identical(@standard_chances, Chances(@teams, Bracket.standard(@teams.size).slots))
  claim @flags == all_flags(@teams, @draft.policy, @draft.bracket)

pub fn Draft.standard(team_count: Size) -> Draft {
  standard = Bracket.standard(team_count)
  Draft { bracket: standard, policy: Policy.usual(standard) }
}

pub fn Editor.new(take teams: List<Team>, take draft: Draft) -> Editor {
  require teams.size == draft.bracket.team_count()

  Editor {
    chances: Chances(teams, draft.bracket.slots),
    standard_chances: Chances(teams, Bracket.standard(teams.size).slots),
    flags: all_flags(teams, draft.policy, draft.bracket),
    teams,
    draft,
  }
}

// Returns what a swap would do, or fails with the bracket's Refusal.
pub fn Editor.preview(self, swap: Swap, overrides_byes: Bool) -> Change {
  @change_to(@draft_after(swap, overrides_byes), @swap_title(swap))
}

pub fn Editor.swap(edit self, swap: Swap, overrides_byes: Bool = false) {
  claim if succeeds {
    @draft == Draft { ..old @draft, bracket: (old @draft.bracket).after(swap, overrides_byes) }
  }

  claim if fails { identical(self, old self) }
  claim if succeeds and @draft != old @draft {
    identical(@last_change, some((old self).preview(swap, overrides_byes)))
  }

  @commit(@draft_after(swap, overrides_byes), @swap_title(swap))
}

// A lock is a step of the history, so that undo takes it off before it can move that team.
pub fn Editor.toggle_lock(edit self, team: Seed) {
  var next = copy @draft
  next.bracket.toggle_lock(team)
  verb = if next.bracket.locked.has(team) { "Locked" } else { "Unlocked" }
  @commit(next, "{verb} {wording.seeded_name(@teams, team)}")
}

pub fn Editor.set_policy(edit self, policy: Policy) {
  summary = wording.policy_summary(policy, @draft.bracket.round_count())
  @commit(Draft { ..@draft, policy }, "Flagging {summary}")
}

pub fn Editor.reset(edit self) {
  next = Draft { ..@draft, bracket: @draft.bracket.after_reset() }
  @commit(next, "Back to standard seeding")
}

// Returns false if there's nothing to undo.
pub fn Editor.undo(edit self) -> Bool {
  step = @past.pop() else return false
  @future.push(Step { draft: Frozen.of(@draft), title: step.title })
  @adopt(step.draft.value, "Undone: {step.title}")
  true
}

// Returns false if there's nothing to redo.
pub fn Editor.redo(edit self) -> Bool {
  step = @future.pop() else return false
  @past.push(Step { draft: Frozen.of(@draft), title: step.title })
  @adopt(step.draft.value, step.title)
  true
}

fn Editor.draft_after(self, swap: Swap, overrides_byes: Bool) -> Draft {
  Draft { ..@draft, bracket: @draft.bracket.after(swap, overrides_byes) }
}

fn Editor.swap_title(self, swap: Swap) -> Text {
  wording.swap_name(@teams, @draft.bracket.slots, swap)
}

fn Editor.commit(edit self, take next: Draft, title: Str) {
  require next.bracket.team_count() == @teams.size

  if next == @draft { return }

  @past.push(Step { draft: Frozen.of(@draft), title })
  @future.clear()
  @adopt(next, title)
}

fn Editor.adopt(edit self, take next: Draft, title: Str) {
  require next.bracket.team_count() == @teams.size

  change = @change_to(next, title)
  @chances = change.effect.after
  @flags = all_flags(@teams, next.policy, next.bracket)
  @last_change = change
  @draft = next
}

fn Editor.change_to(self, next: Draft, title: Str) -> Change {
  require next.bracket.team_count() == @teams.size
  claim identical(result.effect.before, @chances)
  claim identical(result.effect.after, Chances(@teams, next.bracket.slots))

  // It warns of every flagged meeting that's new or has moved to an earlier round, and of no other.
  claim every flag: Flag {
    result.added_flags.has(flag)
      == (all_flags(@teams, next.policy, next.bracket).has(flag)
        and (flag.round < @draft.bracket.meeting_round(flag.first, flag.second)
          or flag_for(@teams, @draft.policy, @draft.bracket, flag.first, flag.second) is none))
  }

  // A flag that has only moved to another round isn't removed.
  claim every flag: Flag {
    result.removed_flags.has(flag)
      == (@flags.has(flag)
        and flag_for(@teams, next.policy, next.bracket, flag.first, flag.second) is none)
  }

  Change {
    title,
    effect: Comparison { before: @chances, after: Chances(@teams, next.bracket.slots) },
    removed_flags: @flags.filter(flag => next.flag_like(flag, @teams) is none),
    added_flags: all_flags(@teams, next.policy, next.bracket).filter(flag => {
      not (@draft.flag_like(flag, @teams) is some(existing) and existing.round <= flag.round)
    }),
  }
}

// Returns this draft's flag for the same two teams.
fn Draft.flag_like(self, flag: Flag, teams: [Team]) -> Flag? {
  flag_for(teams, @policy, @bracket, flag.first, flag.second)
}
