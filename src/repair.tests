import random
import ./bracket { Swap }
import ./flags { Flag, all_flags }
import ./samples { shuffled_bracket, some_policy, teams_in_groups, teams_in_places }

// A slow model, written from the four rules under "Repairs" in README.md. It makes every
// arrangement by plain swaps, and compares whole lists of flags.
fn every_arrangement(teams: [Team], before: Bracket) -> List<Bracket> {
  var found: List<Bracket> = [before]
  for team in 0..teams.size {
    for drawn in copy found {
      for other in 0..team {
        if teams[other].finishing_place != teams[team].finishing_place { continue }
        if before.has_bye(other) != before.has_bye(team) { continue }
        swap = Swap { first: drawn.line_of(team), second: drawn.line_of(other) }
        found.push(drawn.after(swap) catch :moves_locked_team(_) { continue })
      }
    }
  }

  found
}

fn does_no_harm(before: [Flag], after: [Flag]) -> Bool {
  after.all(now => before.any(was => {
    was.first == now.first and was.second == now.second and was.round <= now.round
  }))
}

fn flags_by_round(found: [Flag], drawn: Bracket) -> List<Int> {
  List.filled_by(drawn.round_count(), index => found.count(flag => flag.round == index + 1))
}

// Returns the numbers that rules 2, 3 and 4 compare, in that order.
fn disturbance(before: Bracket, after: Bracket) -> List<Int> {
  takers = before.lines().map(line => Int(after.slots[line] else panic("no bye moves")))
  gaps = List.filled_by(takers.size, holder => (takers[holder] - holder).abs())
  [Int(gaps.count(gap => gap > 0)), gaps.sum()] + takers
}

fn model_repair(teams: [Team], policy: Policy, before: Bracket) -> Bracket? {
  old_flags = all_flags(teams, policy, before)
  var ranked = List<(List<Int>, Bracket)>()
  for after in every_arrangement(teams, before) {
    new_flags = all_flags(teams, policy, after)
    counts = flags_by_round(new_flags, after)
    if does_no_harm(old_flags, new_flags) and counts < flags_by_round(old_flags, before) {
      ranked.push((counts + disturbance(before, after), after))
    }
  }

  ranked.min_by(entry => entry.0[..])?.1
}

data Event { teams: List<Team>, policy: Policy, bracket: Bracket }

// It may have tied places, other opponents, byes, overrides and locks.
fn random_event(edit rng: random.Rng, team_count: Size, max_in_place: Int) -> Event {
  var teams = teams_in_groups(team_count, 1), finishing_place = 0, room = 0
  group_count = rng.between(team_count / 4 + 1, team_count / 2 + 1)
  for edit team in teams {
    if room == 0 {
      (finishing_place, room) =
        (finishing_place + 1, min(rng.between(1, 2 * max_in_place), max_in_place))
    }

    room -= 1
    team.finishing_place = finishing_place
    team.group = "G{rng.below(group_count)}"
    if rng.chance(0.2) { team.played.push(rng.below(team_count)) }
  }

  swaps = List.filled_by(rng.below(team_count), _ => random_pair(edit rng))
  var drawn = shuffled_bracket(team_count, swaps)
  for _ in 0..rng.below(3) { drawn.toggle_lock(rng.below(team_count)) }
  Event { teams, policy: some_policy(drawn, random_pair(edit rng)), bracket: drawn }
}

fn random_pair(edit rng: random.Rng) -> (u8, u8) { (u8(rng.below(256)), u8(rng.below(256))) }

// Returns true if the answer claims to be sure, which it may only do if it's the model's.
fn Event.check_answer(self, best: Bracket?, effort: Size) -> Bool {
  match find_repair(@teams, @policy, @bracket, effort) {
    :found(Repair { holders, is_best_possible }) => {
      expect best is some(expected)
        and (not is_best_possible or @bracket.rearranged(holders) == expected)
      is_best_possible
    }
    :none_exists => {
      expect best is none
      true
    }
    :none_found => false
  }
}

test "a small event gets the model's repair, and a search that's cut short is never wrongly sure" (
  seed: u64,
) {
  var rng = random.new(seed)
  for (team_count, max_in_place) in [
    (rng.between(2, 6), 6),
    (rng.between(7, 9), 4),
    (rng.between(10, 12), 3),
    (16, 2),
  ] {
    event = random_event(edit rng, team_count, max_in_place)
    best = model_repair(event.teams, event.policy, event.bracket)
    expect event.check_answer(best, search_effort)
    _ = event.check_answer(best, rng.below(1_000))
  }
}

test "sixteen teams with four in each place always get a sure answer" (seed: u64) {
  var rng = random.new(seed)
  var event = random_event(edit rng, 16, 4)
  for index, edit team in event.teams { team.finishing_place = index / 4 + 1 }
  expect is_sure(find_repair(event.teams, event.policy, event.bracket))
}

test "three teams move in a circle where no swap would do" {
  // The bracket is 1 8 4 5 2 7 3 6, and only 6, 7 and 8 can move. Each can face just one other
  // seed.
  var teams = teams_in_groups(8, 8)
  for seed, edit team in teams { team.finishing_place = min(seed, 5) + 1 }
  (teams[5].played, teams[6].played, teams[7].played) = ([0, 2], [2], [1])
  drawn = Bracket.standard(8)
  expect find_repair(teams, Policy.usual(drawn), drawn)
    == :found(Repair { holders: [0, 1, 2, 3, 4, 6, 7, 5], is_best_possible: true })
  expect find_repair(teams, Policy.usual(drawn), drawn, effort: 0) is :none_found
}

test "in a large bracket, no repair exists if the only flagged pair is locked" {
  var teams = teams_in_groups(128, 128), drawn = Bracket.standard(128)
  teams[63].played = [64]
  for team in [63, 64] { drawn.toggle_lock(team) }
  expect find_repair(teams, Policy.usual(drawn), drawn) is :none_exists
}

fn shuffled_groups(edit rng: random.Rng, group_count: Size) -> Text {
  var groups = copy "ABCDEFGH".bytes[..group_count]
  rng.shuffle(edit groups)
  groups.utf8_lossy()
}

fn is_sure(outcome: Outcome) -> Bool {
  outcome is :none_exists | :found(Repair { is_best_possible: true, .. })
}

test "up to eight groups of two get a sure answer" (seed: u64) {
  set_time_limit(120s)
  var rng = random.new(seed)
  group_count = rng.between(5, 8)
  teams = teams_in_places(List.filled_by(2, _ => shuffled_groups(edit rng, group_count)).join(" "))
  drawn = Bracket.standard(teams.size)
  expect is_sure(find_repair(teams, some_policy(drawn, random_pair(edit rng)), drawn))
}

test "so do eight groups whose every first match is a rematch, which take the longest search" {
  set_time_limit(120s)
  policy = Policy { early_rounds: each(1..=3), top_seeds: 2 }
  expect is_sure(find_repair(teams_in_places("ABCDEFGH HGFEDCBA"), policy, Bracket.standard(16)))
}

test "where some flags have to stay, the rest go and those are put as late as they can be" {
  // Each group starts in one quarter, and at best has two teams in each half.
  teams = teams_in_places("ABCDEFGH ".repeat(4))
  (policy, drawn) = (Policy { early_rounds: 4, top_seeds: 4 }, Bracket.standard(32))
  expect find_repair(teams, policy, drawn, search_effort / 10) is :found(found)
    and flags_by_round(all_flags(teams, policy, drawn.rearranged(found.holders)), drawn)
      == [0, 0, 0, 16, 0]
}

fn flags_left(finishing_places: Str, policy: Policy, effort: Size) -> Size {
  teams = teams_in_places(finishing_places)
  var drawn = Bracket.standard(teams.size)
  if find_repair(teams, policy, drawn, effort) is :found(found) {
    drawn = drawn.rearranged(found.holders)
  }

  all_flags(teams, policy, drawn).size
}

// These two tests allow a twentieth of the real effort, to be quick and to show a margin.
test "five to eight groups of four are cleared, in whatever order they're seeded" (seed: u64) {
  set_time_limit(120s)
  var rng = random.new(seed)
  group_count = rng.between(5, 8)
  finishing_places = List.filled_by(4, _ => shuffled_groups(edit rng, group_count)).join(" ")

  // Three early rounds are the hardest, since each quarter then needs one team from each group.
  early_rounds = min(rng.between(1, 5), 3)
  top_seeds = 2 << rng.below(4)
  expect flags_left(finishing_places, Policy { early_rounds, top_seeds }, search_effort / 20) == 0
}

test "groups are cleared where byes and top seeds leave very few ways" {
  set_time_limit(120s)
  (finishing_places, early_rounds, top_seeds) = each(
    ("ABCDEFG BACDEFG EBCDAFG AFCDEBG", 3, 16),
    ("ABEDCFG BACDEFG ABGDEFC ABCGEFD", 3, 16),
    ("EDBCA EBADC CBEAD DBCEA", 3, 16),
    ("AEDCBF CEBDAF ABFEDC FAEBDC", 3, 16),
    ("ABCDFEG BACDEFG ABCDEGF", 3, 16),
    ("ABCDEFG ABCDEFG ABCDEFG ABCDEFG", 3, 8),
    ("ABCDEFG ABGDEFC ABFDECG DBCAEFG", 2, 4),
    ("HDCFGABE BCHDFEGA BEDHAG BADHE", 3, 4),
  )
  expect flags_left(finishing_places, Policy { early_rounds, top_seeds }, search_effort / 20) == 0
}
