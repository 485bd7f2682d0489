import ./flags { Policy }
import ./samples { shuffled_bracket }

// Each letter is a team.
fn reordering(before: Str, after: Str) -> Reseeding? {
  Reseeding.between(before.chars.map(name => "{name}"), after.chars.map(name => "{name}"))
}

test "only the same names, once each, can be reseeded" {
  expect reordering("abcd", "cabd")?.changes().map(change => (change.was, change.now))
    == [(2, 0), (0, 1), (1, 2)]
  expect reordering(each("", "ab", "abd", "aab", "abca", "abcd"), "abc") is none
}

// Of six teams, a has given its bye to d, and b has kept its own. Returns who holds a bye by an
// override under the new order, and who needs a new override.
fn byes_after(order: Str) -> (Text, Text) {
  drawn = shuffled_bracket(6, [(0, 2)])
  reseeding = reordering("abcdef", order) else panic("they're the same teams")
  corrected = reseeding.applied_to(Draft { bracket: drawn, policy: Policy.usual(drawn) }).bracket
  asked = reseeding.changes().filter(change => change.needs_override(corrected))
  (letters(order, corrected.granted_byes), letters(order, asked.map(change => change.now)))
}

fn letters(order: Str, teams: [Seed]) -> Text { teams.map(team => order[team..team + 1]).join("") }

test "an override stays with its team, and isn't asked for again" {
  expect byes_after("bacefd") == ("d", "")
}

test "an override ends once its team earns the bye" { expect byes_after("dbcaef") == ("", "") }

test "a team that crosses the last seed with a bye needs an override, even by itself" {
  expect byes_after("acbdef") == ("bd", "cb")
  expect byes_after("adcbef") == ("b", "b")
  expect byes_after("cbadef") == ("d", "c")
}
