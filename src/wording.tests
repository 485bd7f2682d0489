import ./bracket { Bracket }
import ./samples { teams_in_groups }

expect percent(0.999999) == ">99.9%"

test "a large branch is named by its best seeds" {
  expect branch_name(teams_in_groups(14, 1), Bracket.standard(14).slots, 0, 8)
    == "[T1 (1), T4 (4), T5 (5), T8 (8) and 3 more]"
}

test "a flag that's of both kinds says so" {
  flag = Flag { first: 0, second: 1, round: 2, is_rematch: true, is_crowded: true }
  expect flag_note(teams_in_groups(8, 1), flag, 3) == "T1 v T2 in the semifinals (top-seed rematch)"
}

test "a policy is described by the first round that isn't early" {
  expect policy_summary(Policy { early_rounds: 2, top_seeds: 8 }, 4)
    == "rematches before the semifinals, and crowding of the top 8"
  expect policy_summary(Policy { early_rounds: 0, top_seeds: 2 }, 4)
    == "crowding of the top 2, but no rematches"
}
