// Lists the seeds from the top, counted from 1, with a dash for a bye.
fn layout(bracket: Bracket) -> Text {
  bracket.slots.map(slot => if slot is some(team) { "{team + 1}" } else { "-" }).join(" ")
}

expect layout(Bracket.standard(2)) == "1 2"
expect layout(Bracket.standard(3)) == "1 - 2 3"
expect layout(Bracket.standard(6)) == "1 - 4 5 2 - 3 6"
expect layout(Bracket.standard(16)) == "1 16 8 9 4 13 5 12 2 15 7 10 3 14 6 11"

test "standard seeding gives a bye to each of the highest seeds, and to nobody else" {
  bracket = Bracket.standard(each(2..70))
  for team in 0..bracket.team_count() {
    expect bracket.has_bye(team) == (team < bracket.bye_count())
  }
}

test "the top seed's meetings in a bracket of eight" {
  bracket = Bracket.standard(8)
  expect bracket.round_count() == 3
  expect List.filled_by(8, team => bracket.meeting_round(0, team)) == [0, 3, 3, 2, 2, 3, 3, 1]
}
