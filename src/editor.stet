// The bracket that's being edited, and what follows from it.
import ./bracket { Bracket }
import ./chances { Chances }
import ./flags { Policy }
import ./standings { Team }

// All that the organizer has decided.
pub data Draft { bracket: Bracket, policy: Policy }

pub type Editor {
  pub readonly teams: List<Team>,
  pub readonly draft: Draft,
  pub readonly chances: Chances,
}

pub fn Draft.standard(team_count: Size) -> Draft {
  standard = Bracket.standard(team_count)
  Draft { bracket: standard, policy: Policy.usual(standard) }
}

pub fn Editor.new(take teams: List<Team>, take draft: Draft) -> Editor {
  require teams.size == draft.bracket.team_count()

  Editor { chances: Chances(teams, draft.bracket.slots), teams, draft }
}
