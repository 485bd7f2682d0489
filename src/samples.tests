// Teams and brackets for the other tests.
import ./bracket { Bracket, Swap }
import ./flags { Policy }
import ./standings { Team }

pub type TeamCount = Size where 2 <= it <= 16

pub const major_csv: [u8] = embed "../examples/major.csv"

// Both first matches of its standard bracket are rematches.
pub const four_teams = """
  team,group,place,rating
  Owls,A,1,1900
  Foxes,B,1,1800
  Bears,B,2,1700
  Wolves,A,2,1600
  """

// Teams named T1, T2 and so on, each 50 points weaker than the last, and dealt into groups in turn.
pub fn teams_in_groups(team_count: Size, group_count: Size) -> List<Team> {
  List.filled_by(team_count, seed => Team {
    name: "T{seed + 1}",
    group: "G{seed % group_count + 1}",
    finishing_place: seed / group_count + 1,
    rating: F64(2000 - 50 * seed),
  })
}

// `finishing_places` has a word for each finishing place, with a letter for each team's group, in
// the order of their seeds. So "AB BA" gives A1, B1, B2 and A2.
pub fn teams_in_places(finishing_places: Str) -> List<Team> {
  var teams = List<Team>()
  for word, groups in finishing_places.words().list() {
    finishing_place = word + 1
    for index, group in groups.char_list() {
      teams.push(Team {
        name: "{group}{finishing_place}",
        group: "{group}",
        finishing_place,
        rating: F64(1900 - index - 100 * word),
      })
    }
  }

  teams
}

// Starts from standard seeding, and swaps each pair of lines unless two byes would meet.
pub fn shuffled_bracket(team_count: Size, pairs: [(u8, u8)]) -> Bracket {
  var shuffled = Bracket.standard(team_count)
  for (first, second) in pairs {
    swap = Swap { first: Int(first) % shuffled.size(), second: Int(second) % shuffled.size() }
    if swap.first == swap.second { continue }
    shuffled = shuffled.after(swap, overrides_byes: true) catch :bye_faces_bye { continue }
  }

  shuffled
}

// Turns any two numbers into a policy that the organizer could choose.
pub fn some_policy(drawn: Bracket, settings: (u8, u8)) -> Policy {
  Policy {
    early_rounds: Int(settings.0) % drawn.round_count(),
    top_seeds: 2 << (Int(settings.1) % drawn.round_count()),
  }
}

// Returns every swap of two lines, or of two branches of one size.
pub fn every_swap(drawn: Bracket) -> List<Swap> {
  var swaps = List<Swap>()
  for level in 0..drawn.round_count() {
    width = 1 << level
    for first in 0..drawn.size() / width {
      for second in first + 1..drawn.size() / width {
        swaps.push(Swap { first: first * width, second: second * width, width })
      }
    }
  }

  swaps
}

// Lists the seeds from the top, counted from 1, with a dash for a bye.
pub fn layout(drawn: Bracket) -> Text {
  drawn.slots.map(slot => slot.map(team => "{team + 1}") else "-").join(" ")
}
