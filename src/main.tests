// Runs the real main on a fake terminal, with each option. Time is simulated, here and in the other
// tests of the whole program, so waiting takes no time.
import sockets { FakeSignals }
import system { FakeEnv, FakeLog, FakeStdin, FakeStdout }
import unix { FakeTerminal }
import ./output { screen_from }
import ./player { Player }

with Env = FakeEnv.new(),
  Log = FakeLog.new(),
  Signals = FakeSignals.new(),
  Stdin = FakeStdin { input: [], stays_open: true },
  Stdout, Console = FakeStdout.new(),
  Terminal = FakeTerminal.new()

test "a seed that's missing, too large or not a number is refused, and so is a bare word" {
  line = each("--seed x", "--seed", "--seed 99999999999999999999", "extra")
  Env.arguments = line.words().map(word => copy word)
  expect main() == 2 and Terminal.mode is :normal
}

test "an unknown driver is refused with all four names, and the screen is left alone" {
  Env.arguments = ["--driver", each("fast", "", "Steady", "lead", "1")]
  expect main() == 2 and Terminal.set_input_mode.calls.is_empty() and Stdout.out.is_empty()
  expect Log.lines.any(
    line => ["dawdler", "steady", "leadfoot", "relay"].all(name => line.contains(name))
  )
}

test "--seed drives that road, at 25 ticks a second" {
  run_as_written()
  seed = each(5, 6)
  Env.arguments = ["--seed", "{seed}"]
  Stdin.after(1s, " ")
  Stdin.after(3020ms, "q")
  expect main() == 0

  var player = Player(:driving, seed: seed)
  player.wait(50)
  expect screen_from(Stdout.out) == player.screen()
}

test "--driver chooses who drives" {
  run_as_written()
  (name, choice) = each(
    ("dawdler", Choice.dawdler),
    ("steady", Choice.steady),
    ("leadfoot", Choice.leadfoot),
    ("relay", Choice.relay),
  )
  Env.arguments = ["--seed", "1", "--driver", name]
  Stdin.after(1s, " ")
  Stdin.after(3020ms, "q")
  expect main() == 0

  var player = Player(:driving, choice: choice)
  player.wait(50)
  expect screen_from(Stdout.out) == player.screen()
}
