import ./bracket { Swap }
import ./samples { shuffled_bracket, teams_in_groups }

test "the export of three equal teams, where the last was given the bye" {
  teams = teams_in_groups(3, 3).map(team => Team { ..team, rating: 1500.0 })
  drawn = shuffled_bracket(3, [(0, 3)])
  expect export_text(teams, Policy.usual(drawn), drawn) == """
    Bracket
    =======
               SF     F
    T3 (3) ─────┐
                ├─────┐
    bye    ─────┘     │
                      ├── Champion
    T2 (2) ─────┐     │
                ├─────┘
    T1 (1) ─────┘

    Departures from standard seeding
    ================================
    These swaps turn standard seeding into this bracket's pairings. Each one
    is measured after those above it, in percentage points of the chance of
    reaching each round. A team gained if its changes add up to more than 0.

    1. T1 (1) ↔ T3 (3)
                           F  Title
       Gained  T3 (3)  +50.0  +25.0
       Lost    T1 (1)  -50.0  -25.0

    Early meetings
    ==============
    Checked for rematches before the final, and crowding of the top 4.
    Created: T1 v T2 in the semifinals (top seeds)

    Byes
    ====
    Given by the organizer's override: T3 (3)
    Lost to that override: T1 (1)

    Chance of reaching each round
    =============================
    Team    Group  Rating      F  Title  Title v standard
    T1 (1)  G1       1500  50.0%  25.0%             -25.0
    T2 (2)  G2       1500  50.0%  25.0%                 ·
    T3 (3)  G3       1500   100%  50.0%             +25.0

    """
}

test "the notes say which early meetings were avoided and which were created" {
  drawn = Bracket.standard(8).after(Swap { first: 2, second: 4, width: 2 })
  text = notes(teams_in_groups(8, 3), Policy { early_rounds: 2, top_seeds: 2 }, drawn)
  expect text.contains("1. [T4 (4), T5 (5)] ↔ [T2 (2), T7 (7)]\n")
  expect text.contains("Avoided: T1 v T4 in the semifinals (rematch)\n")
  expect text.contains("Remains: T3 v T6 in the quarterfinals (rematch)\n")
  expect text.contains("Created: T1 v T2 in the semifinals (top seeds)\n")
}

test "each departure is measured by itself" {
  // Among equals only a bye matters, so the second swap does nothing for those in the first.
  teams = teams_in_groups(6, 6).map(team => Team { ..team, rating: 1500.0 })
  text = departure_notes(teams, shuffled_bracket(6, [(0, 2), (4, 6)]))
  expect text.ends_with("""
    2. T2 (2) ↔ T3 (3)
                          SF      F  Title
       Gained  T3 (3)  +50.0  +25.0  +12.5
       Lost    T2 (2)  -50.0  -25.0  -12.5

    """)
  expect departure_notes(teams, shuffled_bracket(6, [(3, 7)])).contains("Nobody gained")
}
