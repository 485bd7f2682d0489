// seeder STANDINGS
//
// Turns group standings into a knockout bracket, and edits it on the terminal.
import cli
import io
import screen_io { ScreenIo }
import system
import terminal
import extra/term_ui as ui
import ./app { App }
import ./draft { Draft }
import ./storage { Files }
import ./view
import ./waiting

type Advance = Int where it >= 1

// Turns group standings into a knockout bracket. STANDINGS is a CSV file with the columns team,
// group, place and rating, and optionally points and played.
data Options {
  standings: cli.File,
  advance: Advance?,  // take only the first N places of each group
  out: cli.File?,     // export to FILE, and not to NAME.bracket.txt
  draft: cli.File?,   // keep the work in FILE, and not in NAME.draft.json
}

Options is cli.Cli {
  standings as "STANDINGS", advance as "--advance N", out as "--out FILE", draft as "--draft FILE"
}

// How long the program has to finish after a signal such as SIGTERM.
const time_to_stop = 5s
const retry_interval = 250ms

// `saved` is the draft that the next run would open. It's none while the file has the old seeds,
// and after a failed save, which may or may not have reached the disk.
type State { app: App, saved: Draft? }

// The usual names follow that of the standings, so that several events can share a folder.
fn Options.files(self) -> Files {
  file_name = @standings.text().cut_last('/').1 else @standings.text()
  (name, _) = file_name.cut_last('.')
  Files {
    standings: @standings.path(),
    export: if @out is some(file) { file.path() } else { "./{name}.bracket.txt" },
    draft: if @draft is some(file) { file.path() } else { "./{name}.draft.json" },
  }
}

fn export(edit app: App, files: Files) {
  claim if (old app).awaits_answer() { Files.write_export never called }

  if app.awaits_answer() { return }
  files.write_export(app.editor) catch e { return app.warn("Not exported: {e.message}") }
  app.notice = :done("Exported to {files.export.display()}")
}

fn save_changes(edit state: State, files: Files) {
  claim if (old state).app.awaits_answer() { Files.write_draft never called }

  if state.app.awaits_answer() or state.app.editor.draft == state.saved { return }
  state.saved = none
  files.write_draft(state.app.editor)
  state.saved = state.app.editor.draft
}

// This runs in every pass of the view, so an edit is on the disk before it's on the screen. After a
// failure the work goes on, and the timer brings another pass even if no key does.
fn autosave(edit state: State, files: Files) {
  save_changes(edit state, files) catch e {
    if ui.every("save", retry_interval) { state.app.warn("Not saved: {e.message}") }
  }
}

// Takes over the terminal, runs the view until it ends, and then puts the terminal back.
fn run_on_screen(edit state: State, files: Files) -> ui.Ending {
  (ending, received) = terminal.full_screen(time_to_stop, screen => with ScreenIo = screen.io() {
    ui.run(edit state, (edit current, edit provider) => with ui.View = edit provider {
      waiting.with_notice_if_slow(() => {
        request = view.show(edit current.app)
        autosave(edit current, files)
        if request is some(:export) { export(edit current.app, files) }
      })
    })
  })

  // If a signal stopped the program, it exits by that signal once main has returned.
  if received is some(signal) { Signals.exit_with_signal(signal) }
  ending
}

pub fn main() -> u8 {
  options = cli.read<Options>("seeder") catch e { return cli.report(e) }
  files = options.files()
  opened = files.open(options.advance) catch e {
    return io.report(1, "seeder: {system.unquoted_line(e.message)}")
  }

  var state = State {
    saved: if opened.seed_changes.is_empty() { opened.editor.draft } else { none },
    app: App(opened.editor, opened.seed_changes),
  }

  ending = run_on_screen(edit state, files) catch e {
    return io.report(1, "seeder: can't use the terminal: {e}")
  }

  save_changes(edit state, files) catch e {
    return io.report(
      1,
      "seeder: your last changes weren't saved: {system.unquoted_line(e.message)}",
    )
  }

  match ending {
    :quit => 0
    :interrupted => 130  // as a shell reports Ctrl-C
  }
}
