// The panel that lists the early meetings.
part of view

fn flags_panel(app: App, max_rows: Size) {
  count = app.editor.flags.size
  title = if count == 0 {
    "No early meetings"
  } else {
    "Early meeting {app.flag_index() + 1} of {count}"
  }

  ui.panel(title, height: :fit, border_style: if count == 0 { good } else { bad }, () => {
    if count > 0 {
      ui.canvas(height: :fixed(min(count, max_rows)), (edit frame) => draw_flags(edit frame, app))
    }

    policy = app.editor.draft.policy
    round = round_heading(policy.early_rounds + 1, app.bracket().round_count())
    ui.label("Rematches before {round}; top {policy.top_seeds}", style: muted)
  })
}

fn draw_flags(edit frame: Frame, app: App) {
  first = scroll_start(app.flag_index(), app.editor.flags.size, frame.rows)
  for row, flag in app.editor.flags[first..].first_items(frame.rows) {
    style = Style { reverse: first + row == app.flag_index() }
    round = round_heading(flag.round, app.bracket().round_count())
    text = "{round} {wording.pair_name(app.teams(), flag)}, {wording.flag_kind(flag)}"
    frame.put(0, row, fitted(text, frame.columns), style)
  }
}
