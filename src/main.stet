// hopyard
//
// Runs the trainer on the terminal until the learner quits.
import cli
import io
import screen_io { ScreenIo }
import terminal
import extra/term_ui as ui
import ./app { App }
import ./outing { YardNumber }
import ./view

// Trains a crop scout to sample a hop yard for aphids.
data Options {
  yard: YardNumber?,  // start with yard number N, and not one that's chosen at random
}

Options is cli.Cli { yard as "--yard N" }

// A yard that's chosen at random has a number that's short enough to read out.
const random_yard_count = 100_000

// How long the program has to finish after a signal such as SIGTERM.
const time_to_stop = 5s

// Takes over the terminal, runs the view until it ends, and then puts the terminal back.
fn run_on_screen(edit app: App) -> ui.Ending {
  (ending, received) = terminal.full_screen(time_to_stop, screen => with ScreenIo = screen.io() {
    ui.run(
      edit app,
      // With Alt on, Esc and a quick second key would be read as one key.
      ui.Options { uses_mouse: false, uses_alt: false },
      (edit draft, edit provider) => with ui.View = edit provider { view.show(edit draft) },
    )
  })

  // If a signal stopped the program, it exits by that signal once main has returned.
  if received is some(signal) { Signals.exit_with_signal(signal) }
  ending
}

fn main() -> u8 {
  options = cli.read<Options>("hopyard") catch e { return cli.report(e) }
  first_yard_number = options.yard else u32(Random.below(random_yard_count))
  var app = App.new(first_yard_number)
  ending = run_on_screen(edit app) catch e {
    return io.report(1, "hopyard: can't use the terminal: {e}")
  }

  match ending {
    :quit => 0
    :interrupted => 130  // as a shell reports Ctrl-C
  }
}
