// The page on which the bracket is drawn and edited.
part of view

// These are in columns.
const max_round_width = 4
const chance_width = 7
const min_name_width = 10
const max_group_width = 7

fn bracket_page(edit app: App) {
  ui.row(() => {
    if app.mode is :repairing(proposal) {
      repair_panel(app, proposal)
    } else {
      ui.panel("Bracket", () => ui.canvas((edit frame) => draw_bracket(edit frame, app)))
    }

    ui.with_size(width: :percent(42), (_, rows) => {
      flags_panel(app, max_rows: max(rows / 5, 1))
      change_panel(app)
    })
  })

  footer(app, cursor_summary(app), bracket_keys(app.mode))

  if app.mode is :confirming_bye(_) {
    if ui.is_pressed(:char('y')) { app.confirm_bye() }
    if ui.is_pressed(:char('n')) { app.cancel() }
    return
  }

  // While a suggestion is showing, the selection marks one side of it. A repair hides it.
  if app.mode is :browsing | :holding(_) {
    if vertical_steps(app.bracket().size()) is some(steps) { app.move_cursor(steps) }
    if ui.is_pressed(:right) { app.widen() }
    if ui.is_pressed(:left) { app.narrow() }
  }

  if app.mode is :repairing(_) and ui.is_pressed(:enter) { return app.make_repair() }
  if ui.is_pressed(:char(' ')) or ui.is_pressed(:enter) { app.pick_or_swap() }
  if ui.is_pressed(:char('l')) { app.toggle_lock() }
  if ui.is_pressed(:char('f')) { app.step_flag(1) }
  if ui.is_pressed(:char('F')) { app.step_flag(-1) }
  if ui.is_pressed(:char('s')) { app.suggest() }
  if ui.is_pressed(:char('a')) { app.propose_repair() }
  if ui.is_pressed(:char('d')) { app.draw_lots() }
  if ui.is_pressed(:char('+')) { app.change_early_rounds(1) }
  if ui.is_pressed(:char('-')) { app.change_early_rounds(-1) }
  if ui.is_pressed(:char('t')) { app.cycle_top_seeds() }
}

fn bracket_keys(mode: Mode) -> List<(Str, Str)> {
  match mode {
    :browsing => [
      ("Space", "pick up"),
      ("←→", "branch"),
      ("f", "flag"),
      ("s", "suggest"),
      ("a", "repair"),
      ("d", "draw"),
      ("l", "lock"),
      ("u", "undo"),
    ]
    :holding(_) => [
      ("↑↓", "choose the other side"),
      ("←→", "branch"),
      ("Space", "swap"),
      ("Esc", "put back"),
    ]
    :suggesting(_, _) => [
      ("Enter", "make this swap"),
      ("s", "next suggestion"),
      ("Esc", "leave it"),
    ]
    :repairing(_) => [("Enter", "make this repair"), ("↑↓", "scroll"), ("Esc", "leave it")]
    :confirming_bye(_) => [("y", "override the byes and swap"), ("n", "keep them")]
  }
}

fn cursor_summary(app: App) -> Text {
  if app.mode is :repairing(proposal) { return repair_summary(proposal) }
  if app.mode is :suggesting(_, _) and app.current_flag() is some(flag) {
    meeting = wording.flag_note(app.teams(), flag, app.bracket().round_count())
    return "This swap removes {meeting}, and creates no other early meeting."
  }

  if app.held_line() is some(line)
      and app.bracket().slots[line] is some(first)
      and app.team_at_cursor() is some(second)
      and first != second {
    return meeting_summary(app, first, second)
  }

  if app.width == 1 and app.team_at_cursor() is some(team) { return team_summary(app, team) }

  selection = wording.branch_name(
    app.teams(),
    app.bracket().slots,
    app.cursor.round_down(app.width),
    app.width,
  )
  "Selected: {selection}"
}

data ColumnWidths { seed: Size, name: Size, group: Size, round: Size }

// Besides its columns, a label has a marker, a flag, a lock and three spaces.
fn ColumnWidths.label(self) -> Size { @seed + @name + @group + chance_width + 6 }

// When there's too little room the names give way first, and then the tree.
fn column_widths(app: App, columns: Size) -> ColumnWidths {
  round_count = app.bracket().round_count()
  var widths = ColumnWidths {
    seed: "{app.teams().size}".size,
    name: min_name_width,
    group: min(widest(app.teams().map(team => team.group)), max_group_width),
    round: 1,
  }

  room = columns - widths.label() - 1
  widths.round = (room / round_count).clamp(1, max_round_width)
  spare = max(room - round_count * widths.round, 0)
  widths.name =
    widest(app.teams().map(team => team.name)).clamp(min_name_width, min_name_width + spare)
  widths
}

// In a narrow tree, a heading that would run into a later round's is left out.
fn draw_headings(edit frame: Frame, round_count: Round, widths: ColumnWidths) {
  put_right(edit frame, widths.label() - 1, 0, "Title", muted)
  var next_start: Int = frame.columns + 1
  for round in reverse 1..round_count + 1 {
    heading = round_heading(round, round_count)
    end = widths.label() + round * widths.round
    if end < next_start and end - heading.size >= widths.label() {
      put_right(edit frame, end, 0, heading, muted)
      next_start = end - heading.size
    }
  }
}

fn draw_bracket(edit frame: Frame, app: App) {
  size = app.bracket().size()
  round_count = app.bracket().round_count()
  widths = column_widths(app, frame.columns)
  draw_headings(edit frame, round_count, widths)

  room = frame.rows - 1
  shape = Tree { size, is_roomy: 2 * size - 1 <= room }
  first = scroll_start(shape.row_after(app.cursor, 0), shape.row_count(), room)
  end = min(first + room, shape.row_count())
  if first > 0 { frame.put(0, 0, "↑", accent) }
  if end < shape.row_count() { frame.put(1, 0, "↓", accent) }

  for row in first..end {
    frame_row = row - first + 1
    if shape.line_at(row) is some(line) { draw_label(edit frame, frame_row, app, line, widths) }

    var runs = List<Run>()
    for round in 1..=round_count { runs.append(stroke(app, shape, row, round, widths.round)) }
    if shape.has_stroke(row, round_count + 1) { runs.push(Run { text: "─", style: accent }) }
    frame.put_row(widths.label(), frame_row, runs)
  }
}

fn draw_label(edit frame: Frame, row: Int, app: App, line: Line, widths: ColumnWidths) {
  style = Style { ..(if app.is_held(line) { held } else { plain }), reverse: app.is_selected(line) }

  if app.is_held(line) {
    frame.put(0, row, "*", held)
  } else {
    frame.put(0, row, if app.is_selected(line) { ">" } else { " " }, accent)
  }

  seed = app.bracket().slots[line] else {
    label = fitted(" ".repeat(widths.seed + 1) + "bye", widths.label() - 2)
    return frame.append(label, Style { ..style, dim: true })
  }

  team = app.teams()[seed]
  lock = if app.bracket().locked.has(seed) { "#" } else { " " }
  frame.append("{seed + 1}".pad_start(widths.seed), style)
  frame.append(" {fitted(team.name, widths.name)}", style)
  is_flagged = app.current_flag() is some(flag) and (flag.first == seed or flag.second == seed)
  frame.append(
    if is_flagged { "!" } else { " " },
    if is_flagged { Style { ..style, color: :red, bold: true } } else { style },
  )
  frame.append("{lock} ", style)
  frame.append(fitted(team.group, widths.group), style)
  frame.append(percent(app.editor.chances.of_title(seed)).pad_start(chance_width), style)
}

// Returns one round's part of one row of the tree. The paths of the selection and of what's held
// are lit, so they join where those would meet. A match that may be an early meeting is red.
fn stroke(app: App, shape: Tree, row: Size, round: Round, width: Size) -> List<Run> {
  var lead_style = muted, joint_style = muted
  for (start, style) in [(app.held_line(), held), (some(app.cursor), accent)] {
    line = start else continue
    (from, to) = (shape.row_after(line, round - 1), shape.row_after(line, round))
    if row == from { lead_style = style }
    if min(from, to) <= row <= max(from, to) { joint_style = style }
  }

  if app.editor.flags.any(
    flag => flag.round == round and shape.row_after(app.bracket().line_of(flag.first), round) == row
  ) {
    joint_style = Style { ..bad, reverse: true }
  }

  lead = if shape.has_stroke(row, round) { "─" } else { " " }
  [
    Run { text: lead.repeat(width - 1), style: lead_style },
    Run { text: shape.joint(row, round), style: joint_style },
  ]
}
