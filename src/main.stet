// harbor
//
// Plays Harbor of Wind Tides on the terminal until the user quits.
import cli
import io
import screen_io { ScreenIo }
import terminal
import extra/term_ui as ui
import ./app { App }
import ./view

// Race the harbor master across a lagoon where the wind makes the tide.
data Options is cli.Cli {
  seed: u64?,  // deal the same cards as an earlier game with this number
}

// A fresh game's seed is short, so that it's easy to type again.
const seed_count = 1_000_000

// How long the program has to finish after a signal such as SIGTERM.
const time_to_stop = 5s

// Takes over the terminal, runs the view until it ends, and then puts the terminal back.
fn run_on_screen(edit app: App) -> ui.Ending {
  (ending, received) = terminal.full_screen(time_to_stop, screen => with ScreenIo = screen.io() {
    palette = ScreenIo.palette()
    ui.run(
      edit app,
      ui.Options { uses_mouse: false },
      (edit draft, edit provider) => with ui.View = edit provider {
        view.show(edit draft, screen.size(), palette)
      },
    )
  })

  // If a signal stopped the program, it exits by that signal once main has returned.
  if received is some(signal) { Signals.exit_with_signal(signal) }
  ending
}

fn main() -> u8 {
  options = cli.read<Options>("harbor") catch e { return cli.report(e) }
  var app = App.new(options.seed else u64(Random.below(seed_count)))
  app.page = :rules
  ending = run_on_screen(edit app) catch e {
    return io.report(1, "harbor: can't use the terminal: {e}")
  }

  match ending {
    :quit => 0
    :interrupted => 130  // as a shell reports Ctrl-C
  }
}
