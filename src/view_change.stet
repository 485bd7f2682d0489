// The panel that says what a swap or a repair would do, or what the last edit did.
part of view

const round_heading_width = 6

fn change_panel(app: App) {
  if app.preview is some(change) {
    title = if app.mode is :suggesting(swaps, shown) {
      "Suggestion {shown + 1} of {swaps.size}"
    } else {
      "If you swap"
    }

    ui.panel(title, height: :fill, border_style: held, () => change_summary(app, change))
  } else if app.mode is :repairing(proposal) {
    ui.panel("If you repair", height: :fill, border_style: held, () => {
      change_summary(app, proposal.change)
    })
  } else if app.editor.last_change is some(change) {
    ui.panel("Last change", height: :fill, () => change_summary(app, change))
  } else {
    ui.panel("Swaps", height: :fill, () => {
      ui.text(
        "Press Space to pick up a team, and move to another to see where they'd meet and what a swap would do.",
        style: muted,
      )
    })
  }
}

fn change_summary(app: App, change: Change) {
  ui.text(change.title, style: Style { bold: true })
  flag_tally(app, "Removes", change.removed_flags, good)
  flag_tally(app, "Creates", change.added_flags, bad)

  affected = change.effect.affected()
  if affected.is_empty() {
    return ui.text("No chance changes by as much as 0.1 points.", style: muted)
  }

  ui.canvas((edit frame) => draw_effect(edit frame, app, change.effect, affected))
}

fn flag_tally(app: App, verb: Str, found: [Flag], style: Style) {
  match found {
    [] => {}
    [flag] => ui.label("{verb} {wording.pair_name(app.teams(), flag)}", style: style)
    else => ui.label("{verb} {found.size} early meetings", style: style)
  }
}

// Draws as many of the most affected teams as fit, each with the round that matters most to it.
fn draw_effect(edit frame: Frame, app: App, effect: Comparison, affected: [Seed]) {
  shown = affected.first_items(max(frame.rows - 1, 0)).sorted_by(team => -effect.gain(team))
  chance_end = frame.columns - chance_width
  round_end = chance_end - chance_width

  frame.put(
    0,
    0,
    if shown.size < affected.size { "{shown.size} of {affected.size}" } else { "Team" },
    muted,
  )
  put_right(edit frame, round_end, 0, "Reach", muted)
  put_right(edit frame, chance_end, 0, "Chance", muted)
  put_right(edit frame, frame.columns, 0, "Change", muted)

  for index, team in shown {
    row = index + 1
    round = effect.most_changed_round(team)
    change = effect.change(team, round)
    frame.put(
      0,
      row,
      tui.truncate(app.teams()[team].name, max(round_end - round_heading_width, 0)),
      plain,
    )
    put_right(edit frame, round_end, row, round_heading(round, app.bracket().round_count()), muted)
    put_right(edit frame, chance_end, row, percent(effect.after.of_reaching(team, round)), plain)
    put_right(edit frame, frame.columns, row, points(change), change_style(change))
  }
}

fn change_style(change: F64) -> Style {
  if change.abs() < chances.smallest_shown_change {
    muted
  } else if change > 0.0 {
    good
  } else {
    bad
  }
}
