// name-every-bone [--only GROUP]... [--weak] [LIST]
//
// Runs the quiz on the terminal until the player quits.
import cli
import io
import screen_io { ScreenIo }
import system
import terminal
import extra/term_ui as ui
import ./app { App }
import ./chart { Chart }
import ./history_file
import ./list_file
import ./skeleton
import ./targets
import ./view

// Adding a round to a history is the only way that the program changes a file.
claim never uses files except [files.read, history_file.add_round]

// A quiz in which you name every member of a nested list.
data Options {
  list: cli.File?,        // an indented list to play in place of the skeleton
  only: List<Text> = [],  // drill just this group, and any others that are given
  weak: Bool,             // drill the names forgotten or hinted either of the last two times
}

Options is cli.Cli { list as "LIST", only as "--only GROUP" }

// How long the program has to finish after a signal such as SIGTERM.
const time_to_stop = 5s

fn load_list(options: Options) -> Chart {
  if options.list is some(file) { list_file.load(file) } else { skeleton.load() }
}

// Each round is tried just once, since a save that seems to fail may still have been kept.
fn save_finished_round(edit app: App) {
  (played, attempt) = app.round_to_save() else return
  list = app.current.list.value
  past = history_file.add_round(list, played, attempt) catch e {
    app.record = :failed("{e}")
    return
  }

  app.record = :saved(past, weak: list.entries(chart.root).count(entry => past.is_weak(entry)))
}

// Takes over the terminal, runs the view until it ends, and then puts the terminal back.
fn run_on_screen(edit app: App) -> ui.Ending {
  (ending, received) = terminal.full_screen(time_to_stop, screen => with ScreenIo = screen.io() {
    ui.run(edit app, (edit draft, edit provider) => with ui.View = edit provider {
      view.show(edit draft)
      save_finished_round(edit draft)
    })
  })

  // If a signal stopped the program, it exits by that signal once main has returned.
  if received is some(signal) { Signals.exit_with_signal(signal) }
  ending
}

pub fn main() -> u8 {
  options = cli.read<Options>("name-every-bone") catch e { return cli.report(e) }
  list = load_list(options) catch e {
    return io.report(2, "name-every-bone: can't use that list: {e}")
  }

  var chosen = targets.within(list, options.only) catch e {
    return io.report(2, "name-every-bone: {e}")
  }

  if options.weak {
    past = history_file.load(list) catch e {
      return io.report(2, "name-every-bone: can't read the history: {e}")
    }

    chosen.retain(entry => past.is_weak(entry))
  }

  if chosen.is_empty() {
    Console.print("Nothing to drill.")
    return 0
  }

  var app = App(list, chosen)
  ending = run_on_screen(edit app) catch e {
    return io.report(1, "name-every-bone: can't use the terminal: {e}")
  }

  if app.record is :failed(reason) {
    return io.report(1, "name-every-bone: the round wasn't saved: {system.unquoted_line(reason)}")
  }

  match ending {
    :quit => 0
    :interrupted => 130  // as a shell reports Ctrl-C
  }
}
