import ./samples { layout }

expect layout(Bracket.standard(2)) == "1 2"
expect layout(Bracket.standard(3)) == "1 - 2 3"
expect layout(Bracket.standard(6)) == "1 - 4 5 2 - 3 6"
expect layout(Bracket.standard(16)) == "1 16 8 9 4 13 5 12 2 15 7 10 3 14 6 11"

test "standard seeding gives a bye to each of the highest seeds, and to nobody else" {
  bracket = Bracket.standard(each(2..70))
  for team in 0..bracket.team_count() {
    expect bracket.has_bye(team) == (team < bracket.bye_count())
  }
}

test "the top seed's meetings in a bracket of eight" {
  bracket = Bracket.standard(8)
  expect bracket.round_count() == 3
  expect List.filled_by(8, team => bracket.meeting_round(0, team)) == [0, 3, 3, 2, 2, 3, 3, 1]
}

test "teams and whole branches can be swapped" {
  bracket = Bracket.standard(8)
  expect layout(bracket.after(Swap { first: 1, second: 5 })) == "1 7 4 5 2 8 3 6"
  expect layout(bracket.after(Swap { first: 6, second: 2, width: 2 })) == "1 8 3 6 2 7 4 5"
}

test "not even an override lets two byes face each other" {
  swap = Swap { first: 0, second: 5 }
  expect Bracket.standard(6).after(swap, each(false, true)) fails :bye_faces_bye
}

test "giving a lower seed a bye takes an override, whether the team or the bye moves" {
  swap = each(Swap { first: 0, second: 2 }, Swap { first: 1, second: 3 })
  expect Bracket.standard(6).after(swap) fails :needs_bye_override(3)
  expect Bracket.standard(6).after(swap, overrides_byes: true).granted_byes == [3]
}

test "an override lasts as long as the team keeps its bye" {
  swap = Swap { first: 0, second: 2 }
  overridden = Bracket.standard(6).after(swap, overrides_byes: true)
  expect layout(overridden.after(Swap { first: 0, second: 4 })) == "2 - 1 5 4 - 3 6"
  expect overridden.after(swap) == Bracket.standard(6)
}

test "one override doesn't let another top seed lose its bye unasked" {
  overridden = Bracket.standard(6).after(Swap { first: 4, second: 6 }, overrides_byes: true)
  expect layout(overridden) == "1 - 4 5 3 - 2 6"
  expect overridden.after(Swap { first: 0, second: 6 }) fails :needs_bye_override(0)
}

test "a locked team holds its branch in place until it's unlocked" {
  var bracket = Bracket.standard(8)
  swap = Swap { first: 2, second: 6, width: 2 }
  bracket.toggle_lock(4)
  expect bracket.after(swap, each(false, true)) fails :moves_locked_team(4)
  expect layout(bracket.after(Swap { first: 2, second: 6 })) == "1 8 3 5 2 7 4 6"
  bracket.toggle_lock(4)
  expect layout(bracket.after(swap)) == "1 8 3 6 2 7 4 5"
}

test "unlocking one team leaves the others locked" {
  var bracket = Bracket.standard(8)
  for team in [0, 4, 7, 4] { bracket.toggle_lock(team) }
  expect bracket.locked == [0, 7]
  expect bracket.after(Swap { first: 1, second: 3 }) fails :moves_locked_team(7)
}

test "a rearrangement fills each line once, and keeps the locks and the byes" {
  var drawn = Bracket.standard(6)
  drawn.toggle_lock(2)
  expect drawn.can_rearrange([1, 0, 2, 4, 5, 3])
  expect not drawn.can_rearrange([0, 1, 2, 3, 4])
  expect not drawn.can_rearrange([0, 1, 2, 3, 4, each(4, 6)])
  expect not drawn.can_rearrange([0, 1, 3, 2, 4, 5])
  expect not drawn.can_rearrange([0, 3, 2, 1, 4, 5])
}
