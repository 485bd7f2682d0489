import ./editor { Editor }
import ./flags { Policy }
import ./samples { every_swap, shuffled_bracket, teams_in_groups }

// Each letter is a team.
fn reordering(before: Str, after: Str) -> Reseeding? {
  Reseeding.between(before.chars.map(name => "{name}"), after.chars.map(name => "{name}"))
}

test "only the same names, once each, can be reseeded" {
  expect reordering("abcd", "cabd")?.changes().map(change => (change.was, change.now))
    == [(2, 0), (0, 1), (1, 2)]
  expect reordering(each("", "ab", "abd", "aab", "abca", "abcd"), "abc") is none
}

// Of six teams, a has given its bye to d, and b has kept its own. Returns who holds a bye by an
// override under the new order, and who needs a new override.
fn byes_after(order: Str) -> (Text, Text) {
  drawn = shuffled_bracket(6, [(0, 2)])
  reseeding = reordering("abcdef", order) else panic("they're the same teams")
  corrected = reseeding.applied_to(Draft { bracket: drawn, policy: Policy.usual(drawn) }).bracket
  asked = reseeding.changes().filter(change => change.needs_override(corrected))
  (letters(order, corrected.granted_byes), letters(order, asked.map(change => change.now)))
}

fn letters(order: Str, teams: [Seed]) -> Text { teams.map(team => order[team..team + 1]).join("") }

test "an override stays with its team, and isn't asked for again" {
  expect byes_after("bacefd") == ("d", "")
}

test "an override ends once its team earns the bye" { expect byes_after("dbcaef") == ("", "") }

test "a team that crosses the last seed with a bye needs an override, even by itself" {
  expect byes_after("acbdef") == ("bd", "cb")
  expect byes_after("adcbef") == ("b", "b")
  expect byes_after("cbadef") == ("d", "c")
}

// With so few teams, corrections often make the lines match standard seeding.
type FewTeams = Size where 2 <= it <= 4
type Event = correct(u8, u8) | swap(u8) | lock(u8) | reset

// Lists the name on each line. `names` has the best seed first.
fn named_lines(drawn: Bracket, names: [Text]) -> List<Text> {
  drawn.slots.map(slot => slot.map(team => Text(names[team])) else "bye")
}

test "a correction moves teams only if their lines are standard and aren't the organizer's" (
  team_count: FewTeams,
  events: List<Event>,
) {
  teams = teams_in_groups(team_count, 1)
  standard = Bracket.standard(team_count)
  swaps = every_swap(standard)
  var names = teams.map(team => Text(team.name))
  var editing = Editor(teams, Draft.standard(team_count))
  var were_made_standard = false
  for event in events {
    match event {
      :swap(choice) => editing.swap(swaps[Int(choice) % swaps.size], true) catch _ {}
      :lock(choice) => editing.toggle_lock(Int(choice) % team_count)
      :reset => {
        editing.reset() catch _ { continue }
        were_made_standard = false
      }
      :correct(first, second) => {
        (old_names, before) = (copy names, copy editing.draft.bracket)
        names.swap(Int(first) % team_count, Int(second) % team_count)
        seeds = Reseeding.between(old_names, names) else panic("they're the same teams")
        editing = Editor(teams, seeds.applied_to(editing.draft))

        after = editing.draft.bracket
        if before == standard and not were_made_standard {
          expect after == standard
        } else {
          expect named_lines(after, names) == named_lines(before, old_names)
        }

        if before.slots != standard.slots and after.slots == standard.slots {
          were_made_standard = true
        }
      }
    }
  }
}
