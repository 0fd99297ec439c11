// Interrupts the whole program with Ctrl-Z, or by shrinking its terminal.
import sim
import sockets { FakeSignals }
import system { FakeEnv, FakeLog, FakeStdin, FakeStdout }
import unix { FakeTerminal }
import ./app { Phase }
import ./main as program
import ./output { leave_screen, screen_from }
import ./player { Player }

with Env = FakeEnv.new(),
  Log = FakeLog.new(),
  Signals = FakeSignals.new(),
  Stdin = FakeStdin { input: [], stays_open: true },
  Stdout, Console = FakeStdout.new(),
  Terminal = FakeTerminal.new()

const ctrl_z = "\x1a"

// The fake terminal only notes a stop, so the program goes on as if `fg` had been typed at once.
fn stop_count() -> Int {
  Terminal.set_input_mode.calls.count(call => call.args.mode is :stopped)
}

test "Ctrl-Z leaves the game's screen and stops the program" {
  run_as_written()
  Env.arguments = ["--seed", "1"]
  Stdin.after(1s, " ")
  Stdin.after(6s, ctrl_z)
  Stdin.after(7s, "q")
  expect program.main() == 0 and stop_count() == 1

  // It's left once for the shell, and once at the end.
  expect Stdout.out.utf8_lossy().count(leave_screen) == 2
}

test "a running trip comes back from Ctrl-Z paused, just where it stopped" {
  run_as_written()
  Env.arguments = ["--seed", "1"]
  Stdin.after(1s, " ")
  Stdin.after(6020ms, ctrl_z)
  Stdin.after(16s, "q")
  expect program.main() == 0
  expect screen_from(Stdout.out).contains("PAUSED")
  expect screen_from(Stdout.out).contains("Score 100 ")
    and screen_from(Stdout.out).contains("Last: +100")

  var player = Player(:driving)
  player.wait(125)
  expect screen_from(Stdout.out) == player.press("p")
}

test "after Ctrl-Z and P, the trip ends on the score that it would have had" {
  set_time_limit(120s)
  run_as_written()
  Env.arguments = ["--seed", "1"]
  Stdin.after(1s, " ")
  Stdin.after(6020ms, ctrl_z)
  Stdin.after(16s, "p")
  Stdin.after(200s, "q")
  expect program.main() == 0 and screen_from(Stdout.out).contains("You scored 885 of")
}

test "the title, a pause and the results come back from Ctrl-Z as they were" {
  run_as_written()
  var player = Player(each(Phase.title, :paused, :arrived))
  before = player.screen()
  Stdin.after(1s, ctrl_z)
  Stdin.after(11s, "q")
  expect program.run_on_screen(edit player.game) is :quit and stop_count() == 1
  expect screen_from(Stdout.out) == before
}

test "the real terminal's size is what pauses the trip" {
  run_as_written()
  Stdin.after(1s, " ")
  for (time, columns) in [(2s, 79), (3s, 80)] {
    Terminal.after(time, columns, 24)
    Signals.after(time, :winch)
  }

  Stdin.after(4s, "q")
  expect program.main() == 0 and screen_from(Stdout.out).contains("PAUSED")
}

type Absence = stop(Text) | shrink(Duration)

test "however the player loses sight of a trip, and however briefly, it waits just where it was" {
  run_as_written()
  sim.set_max_delay(0ms)  // Otherwise the shortest shrink is over before the size can be asked for.
  var player = Player(:driving), game = copy player.game
  from = each(1ms, 39ms, 41ms, 95ms, 399ms)
  match each(
    Absence.stop(ctrl_z),
    :stop(ctrl_z + ctrl_z),
    :stop("{ctrl_z}fg\r"),  // typed ahead, on a slow connection
    :stop("\x1b[122;5u"),   // Ctrl-Z, as some terminals send it
    :shrink(2ms),
    :shrink(30ms),
    :shrink(1s),
  ) {
    :stop(keys) => Stdin.after(from, keys)
    :shrink(length) => for (time, columns) in [(from, 79), (from + length, 80)] {
      Terminal.after(time, columns, 24)
      Signals.after(time, :winch)
    }
  }

  Stdin.after(3s, "q")
  expect program.run_on_screen(edit game) is :quit
  player.wait(from.ms() / 40)
  expect game.phase is :paused and game.trip == player.game.trip
}
