// The panel that takes the bracket's place while a repair is proposed.
part of view

fn repair_panel(app: App, proposal: Proposal) {
  title = if proposal.repair.is_best_possible {
    "The best possible repair"
  } else {
    "The best repair found"
  }

  moved = moved_teams(proposal.repair.holders)
  remaining = proposal.remaining_flags

  ui.panel(title, border_style: held, () => {
    ui.scroll_list("repair", moved.size + 1 + remaining.size, index => {
      if moved.get(index) is some(team) {
        holder = proposal.repair.holders[team]
        ui.text("{seeded_name(app.teams(), team)} → line of {seeded_name(app.teams(), holder)}")
      } else if index > moved.size {
        flag = remaining[index - moved.size - 1]
        ui.text("Remains: {wording.flag_note(app.teams(), flag, app.bracket().round_count())}")
      } else if remaining.is_empty() {
        ui.text("No flag would remain.", style: good)
      } else {
        ui.text("{remaining.size.with_noun("flag", "flags")} would remain.", style: bad)
      }
    })
  })
}

fn repair_summary(proposal: Proposal) -> Text {
  verdict = if proposal.repair.is_best_possible {
    "This repair is the best possible."
  } else {
    "This repair is only the best found."
  }

  moved = moved_teams(proposal.repair.holders).size
  removed = proposal.change.removed_flags.size.with_noun("flag", "flags")
  "{verdict}\nIt moves {moved} teams, removes {removed} and leaves {proposal.remaining_flags.size}."
}
