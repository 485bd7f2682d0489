// The words and numbers that the screen and the export share.
import ./bracket { Line, Round, Seed, Swap, opposite }
import ./chances { smallest_shown_change }
import ./flags { Flag, Policy }
import ./standings { Team }

// A larger branch is named by this many of its best seeds.
const max_names_in_branch = 4

pub fn round_name(round: Round, round_count: Round) -> Text {
  match round_count + 1 - round {
    0 => "the title"
    1 => "the final"
    2 => "the semifinals"
    3 => "the quarterfinals"
    rounds_left => "the round of {1 << rounds_left}"
  }
}

pub fn round_heading(round: Round, round_count: Round) -> Text {
  match round_count + 1 - round {
    0 => "Title"
    1 => "F"
    2 => "SF"
    3 => "QF"
    rounds_left => "R{1 << rounds_left}"
  }
}

// Rounding never makes something look certain or impossible.
pub fn percent(chance: F64) -> Text {
  if chance >= 1.0 { return "100%" }
  if chance >= 1.0 - smallest_shown_change { return ">99.9%" }
  if chance < smallest_shown_change { return "<0.1%" }
  "{(100.0 * chance).to_fixed(1)}%"
}

// Writes a change of chance in percentage points.
pub fn points(change: F64) -> Text {
  if change.abs() < smallest_shown_change { return "·" }
  "{if change > 0.0 { "+" } else { "" }}{(100.0 * change).to_fixed(1)}"
}

pub fn seeded_name(teams: [Team], team: Seed) -> Text { "{teams[team].name} ({team + 1})" }

pub fn name_list(teams: [Team], seeds: [Seed]) -> Text {
  seeds.map(team => seeded_name(teams, team)).join(", ")
}

pub fn branch_name(teams: [Team], slots: [Seed?], start: Line, width: Size) -> Text {
  seeds = slots[start..start + width].filter_map(slot => slot).sorted()
  if seeds.is_empty() {
    owner = slots[opposite(start)] else panic("two byes never face each other")
    return "the bye of {seeded_name(teams, owner)}"
  }

  named = name_list(teams, seeds.first_items(max_names_in_branch))
  if width == 1 { return named }
  if seeds.size <= max_names_in_branch { return "[{named}]" }
  "[{named} and {seeds.size - max_names_in_branch} more]"
}

// `slots` are as they were before the swap.
pub fn swap_name(teams: [Team], slots: [Seed?], swap: Swap) -> Text {
  [swap.first, swap.second].map(start => branch_name(teams, slots, start, swap.width)).join(" ↔ ")
}

pub fn pair_name(teams: [Team], flag: Flag) -> Text {
  "{teams[flag.first].name} v {teams[flag.second].name}"
}

pub fn flag_kind(flag: Flag) -> Str {
  if not flag.is_crowded { return "rematch" }
  if flag.is_rematch { "top-seed rematch" } else { "top seeds" }
}

pub fn flag_note(teams: [Team], flag: Flag, round_count: Round) -> Text {
  "{pair_name(teams, flag)} in {round_and_kind(flag, round_count)}"
}

pub fn moved_flag_note(teams: [Team], was: Flag, now: Flag, round_count: Round) -> Text {
  (from, to) = (round_and_kind(was, round_count), round_and_kind(now, round_count))
  "{pair_name(teams, was)} from {from} to {to}"
}

fn round_and_kind(flag: Flag, round_count: Round) -> Text {
  "{round_name(flag.round, round_count)} ({flag_kind(flag)})"
}

pub fn policy_summary(policy: Policy, round_count: Round) -> Text {
  crowding = "crowding of the top {policy.top_seeds}"
  if policy.early_rounds == 0 { return "{crowding}, but no rematches" }
  "rematches before {round_name(policy.early_rounds + 1, round_count)}, and {crowding}"
}

expect [0.0001, 0.1234, 0.9996, 1.0].map(percent) == ["<0.1%", "12.3%", ">99.9%", "100%"]
expect [-0.0123, -0.0001, 0.5].map(points) == ["-1.2", "·", "+50.0"]
expect round_name(1, 5) == "the round of 32" and round_heading(1, 5) == "R32"
