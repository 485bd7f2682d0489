// seeder STANDINGS
//
// Turns group standings into a knockout bracket, and edits it on the terminal.
import cli
import io
import screen_io { ScreenIo }
import system
import terminal
import extra/term_ui as ui
import ./app { App }
import ./editor { Draft, Editor }
import ./standings
import ./view

type GroupPlace = Int where it >= 1

// Turns group standings into a knockout bracket. STANDINGS is a CSV file with the columns team,
// group, place and rating, and optionally points and played.
data Options {
  standings: cli.File,
  advance: GroupPlace?,  // take only the first N places of each group
}

Options is cli.Cli { standings as "STANDINGS", advance as "--advance N" }

type Failure { message: Text }

// How long the program has to finish after a signal such as SIGTERM.
const time_to_stop = 5s

fn open_editor(options: Options) -> Editor {
  text = io.read_text(options.standings.path()) catch e {
    fail Failure { message: "{e.unquoted()}" }
  }

  teams = standings.seeded_teams(text, options.advance) catch e {
    fail Failure { message: "{options.standings.text()}: {e.message}" }
  }

  Editor(teams, Draft.standard(teams.size))
}

// Takes over the terminal, runs the view until it ends, and then puts the terminal back.
fn run_on_screen(edit app: App) -> ui.Ending {
  (ending, received) = terminal.full_screen(time_to_stop, screen => with ScreenIo = screen.io() {
    ui.run(edit app, (edit draft, edit provider) => with ui.View = edit provider {
      view.show(edit draft)
    })
  })

  // If a signal stopped the program, it exits by that signal once main has returned.
  if received is some(signal) { Signals.exit_with_signal(signal) }
  ending
}

fn main() -> u8 {
  options = cli.read<Options>("seeder") catch e { return cli.report(e) }
  opened = open_editor(options) catch e {
    return io.report(1, "seeder: {system.unquoted_line(e.message)}")
  }

  var app = App { editor: opened }
  ending = run_on_screen(edit app) catch e {
    return io.report(1, "seeder: can't use the terminal: {e}")
  }

  match ending {
    :quit => 0
    :interrupted => 130  // as a shell reports Ctrl-C
  }
}
