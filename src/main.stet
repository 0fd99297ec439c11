// hand-out-the-window
//
// Takes over the terminal, and runs the game until the player quits.
import cli
import io
import screen_io { ScreenIo }
import terminal
import extra/term_ui as ui
import ./app { App }
import ./driver { Choice }
import ./route
import ./view
import ./watch { SharedWatch, Watch, WatchedStdout }

// The view's claims on when the trip moves cover the whole program.
claim never uses App.tick except [view.show]

// Tilt a hand in a car's slipstream, and skim the scenery.
data Options {
  seed: Int?,                // drive the road with this number, and not a random one
  driver: Choice = :steady,  // who drives
}

Options is cli.Cli { seed as "--seed N", driver as "--driver NAME" }

// How long the program has to finish after a signal such as SIGTERM.
const time_to_stop = 5s

fn run_view(edit game: App) -> ui.Ending {
  options = ui.Options { uses_mouse: false }
  ui.run(edit game, options, (edit draft, edit provider) => with ui.View = edit provider {
    view.show(edit draft, ScreenIo.size(), watch.status())
  })
}

// Takes over the terminal, runs the view until it ends, and then puts the terminal back.
pub fn run_on_screen(edit game: App) -> ui.Ending {
  (ending, received) = terminal.full_screen(time_to_stop, screen => {
    with SharedWatch = Watch.new() {
      with Stdout = WatchedStdout { has_room: view.has_room } {
        with ScreenIo = screen.io() { run_view(edit game) }
      }
    }
  })

  // If a signal stopped the program, it exits by that signal once main has returned.
  if received is some(signal) { Signals.exit_with_signal(signal) }
  ending
}

pub fn main() -> u8 {
  options = cli.read<Options>("hand-out-the-window") catch e { return cli.report(e) }
  var game = App.new(options.seed else route.random_seed(), options.driver)
  ending = run_on_screen(edit game) catch e {
    return io.report(1, "hand-out-the-window: can't use the terminal: {e}")
  }

  match ending {
    :quit => 0
    :interrupted => 130  // as a shell reports Ctrl-C
  }
}
