// All that the organizer has decided. It's what undo brings back, and what's saved between runs.
import json { Json }
import ./bracket { Bracket }
import ./flags { Policy }

pub data Draft {
  bracket: Bracket,
  // A correction has made her lines match standard seeding. They stay hers until she resets them.
  keeps_lines: Bool = false,
  policy: Policy,
}

pub Draft is Json { omits_defaults = true }

pub fn Draft.standard(team_count: Size) -> Draft {
  standard = Bracket.standard(team_count)
  Draft { bracket: standard, policy: Policy.usual(standard) }
}
