// Carries a draft over to corrected standings, in which the same teams have other seeds.
import ./bracket { Bracket, Seed }
import ./draft { Draft }

// Each list is indexed by the other kind of seed.
pub type Reseeding { pub readonly new_seeds: List<Seed>, pub readonly old_seeds: List<Seed> }
  claim @new_seeds.size == @old_seeds.size
  claim every was, now in @new_seeds { now < @old_seeds.size and @old_seeds[now] == was }
  claim every now, was in @old_seeds { was < @new_seeds.size and @new_seeds[was] == now }

pub data SeedChange { was: Seed, now: Seed }

// Both lists have the best seed first. Returns none unless they have the same names, once each.
pub fn Reseeding.between(old_names: [Text], new_names: [Text]) -> Reseeding? {
  claim if result is some(found) {
    found.new_seeds.size == old_names.size
      and found.new_seeds.size == new_names.size
      and every was, now in found.new_seeds { new_names[now] == old_names[was] }
  }

  claim if old_names.size == new_names.size
      and are_all_in(old_names, new_names)
      and are_all_in(new_names, old_names) {
    result is not none
  }

  if old_names.size != new_names.size { return none }
  Reseeding {
    new_seeds: try positions(old_names, new_names),
    old_seeds: try positions(new_names, old_names),
  }
}

// No name is repeated, and each is among the others.
spec fn are_all_in(names: [Text], others: [Text]) -> Bool {
  every index, name in names {
    others.has(name) and every earlier in 0..index { names[earlier] != name }
  }
}

fn positions(names: [Text], others: [Text]) -> List<Seed>? {
  claim (result is not none) == are_all_in(names, others)
  claim if result is some(found) {
    found.size == names.size
      and every index, at in found { at < others.size and others[at] == names[index] }
  }

  var found = List<Seed>()
  for index, name in names {
    if names.find(name) != index { return none }
    found.push(try others.find(name))
  }

  found
}

// A draft in which the organizer has placed nobody takes the new standard seeding.
pub fn Reseeding.applied_to(self, draft: Draft) -> Draft {
  require @new_seeds.size == draft.bracket.team_count()
  claim result.policy == draft.policy
  claim result.bracket
    == if draft.bracket.locked.is_empty()
        and not draft.keeps_lines
        and draft.bracket.lines() == Bracket.standard(@new_seeds.size).lines() {
          Bracket.standard(@new_seeds.size)
        } else {
          draft.bracket.reseeded(@new_seeds, @old_seeds)
        }

  // Lines that a correction makes standard are still hers, through any later corrections.
  spec standard_lines = Bracket.standard(@new_seeds.size).lines()
  claim result.keeps_lines
    == (draft.keeps_lines
      or (draft.bracket.lines() != standard_lines and result.bracket.lines() == standard_lines))

  // No locked team moves, and no lock passes to another team.
  claim every was, now in @new_seeds {
    result.bracket.locked.has(now) == draft.bracket.locked.has(was)
      and (not draft.bracket.locked.has(was)
        or result.bracket.line_of(now) == draft.bracket.line_of(was))
  }

  standard = Bracket.standard(@new_seeds.size)
  was_standard = draft.bracket.lines() == standard.lines()
  if was_standard and draft.bracket.locked.is_empty() and not draft.keeps_lines {
    return Draft { ..draft, bracket: standard }
  }

  corrected = draft.bracket.reseeded(@new_seeds, @old_seeds)
  becomes_standard = not was_standard and corrected.lines() == standard.lines()
  Draft { ..draft, bracket: corrected, keeps_lines: draft.keeps_lines or becomes_standard }
}

// Lists the teams that changed seed, the best first.
pub fn Reseeding.changes(self) -> List<SeedChange> {
  claim every now, was in @old_seeds { result.has(SeedChange { was, now }) == (was != now) }

  List
    .filled_by(@old_seeds.size, now => SeedChange { was: @old_seeds[now], now })
    .filter(change => change.was != change.now)
}

// Returns true if the team has a bye and has dropped out of the seeds that earn one, or has risen
// into them and has none. `corrected` has the new seeds.
pub fn SeedChange.needs_override(self, corrected: Bracket) -> Bool {
  earns_bye = @now < corrected.bye_count()
  earns_bye != (@was < corrected.bye_count()) and earns_bye != corrected.has_bye(@now)
}

// A team that she isn't asked about has just the bye that it earns today, or else is as an override
// of hers had left it.
pub proof fn no_override_is_unasked(reseeding: Reseeding, draft: Draft, now: Seed) {
  require reseeding.new_seeds.size == draft.bracket.team_count() and now < reseeding.new_seeds.size

  spec was = reseeding.old_seeds[now]
  spec before = draft.bracket
  spec change = SeedChange { was, now }
  claim if reseeding.applied_to(draft) returns corrected {
    after = corrected.bracket
    after.has_bye(now) == (now < after.bye_count())
      or (before.has_bye(was) != (was < before.bye_count())
        and after.has_bye(now) == before.has_bye(was))
      or (reseeding.changes().has(change) and change.needs_override(after))
  }
}

// Making a correction and taking it back leaves every team on the line that it had.
pub proof fn taking_back_moves_nobody(there: Reseeding, back: Reseeding, draft: Draft) {
  require there.new_seeds.size == draft.bracket.team_count() and back.new_seeds == there.old_seeds
  claim if there.applied_to(draft) returns corrected {
    if back.applied_to(corrected) returns restored {
      restored.bracket.lines() == draft.bracket.lines()
    }
  }
}
