// These tests run the real main on a fake terminal. Time is simulated, so waiting takes no time.
import sim
import sockets { FakeSignals }
import system { FakeEnv, FakeLog, FakeStdin, FakeStdout }
import tasks
import unix { FakeTerminal }
import ./app { App, Phase }
import ./driver { Choice }
import ./link { Link, fast, read_for, slow, stop_for }
import ./output { leave_screen, redraw_end, redraw_start, screen_from }
import ./player { Key, Player }

with Env = FakeEnv.new(),
  Link = link.Buffer.new(),
  Log = FakeLog.new(),
  Signals = FakeSignals.new(),
  Stdin = FakeStdin { input: [], stays_open: true },
  Stdout, Console = FakeStdout.new(),
  Terminal = FakeTerminal.new()

test "q quits, and the terminal is put back" {
  // If the q were lost, the program would rightly keep running.
  run_as_written()
  Stdin.after(1s, "w")
  Stdin.after(2s, "q")
  expect main() == 0 and Terminal.mode is :normal
  expect Stdout.out.contains("Tilt")
}

test "Ctrl-C isn't a success" {
  run_as_written()
  Stdin.after(1s, "\x03")
  expect main() == 130
}

test "the terminal is put back after SIGTERM" {
  run_as_written()  // If the signal were lost, the program would rightly keep running.
  Signals.after(1s, :term)
  _ = main()
  expect Terminal.mode is :normal and Signals.exit_signal == :term
}

test "it says so if there's no terminal" {
  Terminal.attached = false
  expect main() == 1 and Log.lines.any(line => line.contains("can't use the terminal"))
}

test "a seed that isn't a number is refused" {
  Env.arguments = ["--seed", "x"]
  expect main() == 2 and Terminal.mode is :normal
}

test "an unknown driver is refused with all four names, and the screen is left alone" {
  Env.arguments = ["--driver", each("fast", "", "Steady", "lead", "1")]
  expect main() == 2 and Terminal.set_input_mode.calls.is_empty() and Stdout.out.is_empty()
  expect Log.lines.any(
    line => ["dawdler", "steady", "leadfoot", "relay"].all(name => line.contains(name))
  )
}

test "--seed drives that road, at 25 ticks a second" {
  run_as_written()
  seed = each(5, 6)
  Env.arguments = ["--seed", "{seed}"]
  Stdin.after(1s, " ")
  Stdin.after(3020ms, "q")
  expect main() == 0

  var player = Player(:driving, seed: seed)
  player.wait(50)
  expect screen_from(Stdout.out) == player.screen()
}

test "--driver chooses who drives" {
  run_as_written()
  (name, choice) = each(
    ("dawdler", Choice.dawdler),
    ("steady", Choice.steady),
    ("leadfoot", Choice.leadfoot),
    ("relay", Choice.relay),
  )
  Env.arguments = ["--seed", "1", "--driver", name]
  Stdin.after(1s, " ")
  Stdin.after(3020ms, "q")
  expect main() == 0

  var player = Player(:driving, choice: choice)
  player.wait(50)
  expect screen_from(Stdout.out) == player.screen()
}

test "the real terminal's size is what pauses the trip" {
  run_as_written()
  Stdin.after(1s, " ")
  for (time, columns) in [(2s, 79), (3s, 80)] {
    Terminal.after(time, columns, 24)
    Signals.after(time, :winch)
  }

  Stdin.after(4s, "q")
  expect main() == 0 and screen_from(Stdout.out).contains("PAUSED")
}

test "the trip pauses while the terminal is frozen" {
  game = play_on_link((80, 24), is_steady: false, () => {
    read_for(1s, fast)
    Link.clog()
    stop_for(40s)
    read_for(1s, fast)
    screen = screen_from(Link.output())
    expect screen.contains("Car 90 km/h") and screen.contains("PAUSED")
  })

  expect game.trip.car.ticks <= 26
}

type Ticks = Int where 1 <= it <= 40
type Tenths = Int where 0 <= it <= 40
type Keys = List<Key> where it.size <= 6

test "after any freeze the trip is paused just where it froze, whatever was pressed meanwhile" (
  ticks: Ticks,
  tenths: Tenths,
  keys: Keys,
) {
  _ = play_on_link((80, 24), is_steady: false, () => {
    read_for(40ms * ticks - 20ms, fast)
    Link.clog()
    stop_for(600ms)
    for key in keys {
      Link.press(key.bytes)
      stop_for(60ms)
    }

    stop_for(400ms - 60ms * keys.size + 100ms * tenths)
    read_for(1s, fast)
  })

  var player = Player(:driving, seed: 5)
  player.wait(ticks)
  expect screen_from(Link.output()) == player.press("p")
}

test "a stop that's too brief to be a freeze doesn't pause the trip, or lose a key" {
  _ = play_on_link((80, 24), is_steady: false, () => {
    read_for(1s, fast)
    Link.clog()
    stop_for(200ms)
    Link.press("w")
    stop_for(100ms)
    read_for(700ms, fast)
  })

  expect screen_from(Link.output()).contains("Tilt 9°") and pause_count() == 0
}

test "after a freeze, the player can drive on" {
  _ = play_on_link((80, 24), is_steady: false, () => {
    read_for(1s, fast)
    Link.clog()
    stop_for(2s)
    read_for(1s, fast)
    Link.press("p")
    read_for(1s, fast)
  })

  expect not screen_from(Link.output()).contains("PAUSED") and pause_count() == 1
}

const ctrl_z = "\x1a"

// The fake terminal only notes a stop, so the program goes on as if `fg` had been typed at once.
fn stop_count() -> Int {
  Terminal.set_input_mode.calls.count(call => call.args.mode is :stopped)
}

test "Ctrl-Z leaves the game's screen and stops the program" {
  run_as_written()
  Env.arguments = ["--seed", "1"]
  Stdin.after(1s, " ")
  Stdin.after(6s, ctrl_z)
  Stdin.after(7s, "q")
  expect main() == 0 and stop_count() == 1

  // It's left once for the shell, and once at the end.
  expect Stdout.out.utf8_lossy().count(leave_screen) == 2
}

test "a running trip comes back from Ctrl-Z paused, just where it stopped" {
  run_as_written()
  Env.arguments = ["--seed", "1"]
  Stdin.after(1s, " ")
  Stdin.after(6020ms, ctrl_z)
  Stdin.after(16s, "q")
  expect main() == 0
  expect screen_from(Stdout.out).contains("PAUSED")
  expect screen_from(Stdout.out).contains("Score 100 ")
    and screen_from(Stdout.out).contains("Last: +100")

  var player = Player(:driving)
  player.wait(125)
  expect screen_from(Stdout.out) == player.press("p")
}

test "after Ctrl-Z and P, the trip ends on the score that it would have had" {
  set_time_limit(120s)
  run_as_written()
  Env.arguments = ["--seed", "1"]
  Stdin.after(1s, " ")
  Stdin.after(6020ms, ctrl_z)
  Stdin.after(16s, "p")
  Stdin.after(200s, "q")
  expect main() == 0 and screen_from(Stdout.out).contains("You scored 885 of")
}

test "the title, a pause and the results come back from Ctrl-Z as they were" {
  run_as_written()
  var player = Player(each(Phase.title, :paused, :arrived))
  before = player.screen()
  Stdin.after(1s, ctrl_z)
  Stdin.after(11s, "q")
  expect run_on_screen(edit player.game) is :quit and stop_count() == 1
  expect screen_from(Stdout.out) == before
}

type Absence = stop(Text) | shrink(Duration)

test "however the player loses sight of a trip, and however briefly, it waits just where it was" {
  run_as_written()
  sim.set_max_delay(0ms)  // Otherwise the shortest shrink is over before the size can be asked for.
  var player = Player(:driving), game = copy player.game
  from = each(1ms, 39ms, 41ms, 95ms, 399ms)
  match each(
    Absence.stop(ctrl_z),
    :stop(ctrl_z + ctrl_z),
    :stop("{ctrl_z}fg\r"),  // typed ahead, on a slow connection
    :stop("\x1b[122;5u"),   // Ctrl-Z, as some terminals send it
    :shrink(2ms),
    :shrink(30ms),
    :shrink(1s),
  ) {
    :stop(keys) => Stdin.after(from, keys)
    :shrink(length) => for (time, columns) in [(from, 79), (from + length, 80)] {
      Terminal.after(time, columns, 24)
      Signals.after(time, :winch)
    }
  }

  Stdin.after(3s, "q")
  expect run_on_screen(edit game) is :quit
  player.wait(from.ms() / 40)
  expect game.phase is :paused and game.trip == player.game.trip
}

// Reads road 5's title in full, sets off, runs `script` at the far end of the link, and quits.
// Unless the link `is_steady`, the simulation may end any wait a little late.
fn play_on_link(size: (Int, Int), is_steady: Bool = true, script: concurrent fn()) -> App {
  run_as_written()
  if is_steady { sim.set_max_delay(0ms) }
  (Terminal.columns, Terminal.rows) = size
  Env.vars["TERM"] = "xterm-256color"  // Colors are most of a picture's bytes.
  var game = App.new(5, :steady)
  with Stdin, Stdout = link.NearEnd {} {
    ending = tasks.cancel_when(
      () => run_on_screen(edit game),
      () => {
        read_for(1s, fast)
        Link.press(" ")
        script()
        Link.press("q")
        read_for(1s, fast)
      },
    )

    expect ending is :quit
  }

  game
}

// Nothing moves in a pause, so its card is sent just once.
fn pause_count() -> Int { Link.output().count("PAUSED") }

test "at 400 by 110, 64 KB a second doesn't pause the trip in two minutes, and it gets on" {
  set_time_limit(480s)
  game = play_on_link((400, 110), () => read_for(2m, slow))
  expect pause_count() == 0 and game.phase is :driving and game.trip.card.total() >= 10
}

test "at 400 by 110 and 64 KB a second, the keys work as usual" {
  set_time_limit(120s)
  _ = play_on_link((400, 110), () => {
    read_for(5s, slow)
    Link.press("w")
    read_for(2s, slow)
    expect screen_from(Link.output()).contains("Tilt 9°") and pause_count() == 0

    Link.press("p")
    read_for(2s, slow)
    expect screen_from(Link.output()).contains("PAUSED")

    Link.press("p")
    read_for(20s, slow)
    expect not screen_from(Link.output()).contains("PAUSED") and pause_count() == 1
  })
}

test "a slow link that stops partway through a picture pauses the trip, and takes no key" {
  _ = play_on_link((400, 110), () => {
    read_for(3s, slow)
    expect pause_count() == 0
    expect Link.output().count(redraw_start) > Link.output().count(redraw_end)

    stop_for(5s)
    Link.press("w")
    stop_for(5s)
    read_for(3s, slow)
    screen = screen_from(Link.output())
    expect screen.contains("PAUSED") and screen.contains("Tilt 6°") and screen.contains("Score 0 ")
  })
}

test "at 200 by 50, a slow link that stops for three seconds pauses the trip once, until P" {
  set_time_limit(120s)
  _ = play_on_link((200, 50), () => {
    read_for(3s, slow)
    stop_for(3s)
    read_for(10s, slow)
    expect screen_from(Link.output()).contains("PAUSED") and pause_count() == 1

    Link.press("p")
    read_for(1m, slow)
    expect not screen_from(Link.output()).contains("PAUSED") and pause_count() == 1
  })
}

test "at 80 by 24 and 64 KB a second, a whole trip has no pause and ends on the usual score" {
  set_time_limit(120s)
  _ = play_on_link((80, 24), () => read_for(4m, slow))
  expect pause_count() == 0 and Link.output().contains("You scored 405 of 7,700")
}

test "at 80 by 24 on a fast link, a whole trip takes 165 seconds" {
  set_time_limit(120s)
  _ = play_on_link((80, 24), () => {
    read_for(164500ms, fast)
    expect not Link.output().contains("You scored")
    read_for(1s, fast)
    expect Link.output().contains("You scored 405 of 7,700")
  })
}

// A picture's size goes by the terminal's width. At 64 KB a second, it takes from 0.02 s to a
// second.
type Columns = Int where 80 <= it <= 1_000

// None of these leaves the terminal for 0.4 s without taking output.
type Spell = steady | hiccup | tilt
type Spells = List<Spell> where it.size <= 4
type BytesPerRead = Int where slow <= it <= 2 * slow

test "a link that keeps going never pauses the trip, loses a key or skips a tick's picture" (
  columns: Columns,
  bytes_per_read: BytesPerRead,
  spells: Spells,
) {
  game = play_on_link((columns, 24), () => {
    for spell in spells {
      if spell is :hiccup { stop_for(300ms) }
      if spell is :tilt { Link.press("w") }
      read_for(250ms, bytes_per_read)
    }

    read_for(4s, bytes_per_read)
    expect screen_from(Link.output())
      .contains("Tilt {6 + 3 * spells.count(spell => spell is :tilt)}°")
  })

  expect pause_count() == 0 and game.phase is :driving

  // The title and setting off have a picture each too, but a tick that comes with the Q has none.
  expect 3 <= game.trip.car.ticks <= Link.written().count(redraw_start) - 2 + 1
}

type Hundredths = Int where 1 <= it <= 150

test "however slow a link was, once it stops the trip waits where it was, whatever is pressed" (
  columns: Columns,
  hundredths: Hundredths,
  key: Key,
) {
  game = play_on_link((columns, 24), () => {
    read_for(10ms * hundredths, slow)
    stop_for(1s)
    Link.press(key.bytes)
    stop_for(1s)
    pictures_begun = Link.written().count(redraw_start)

    // A hung connection holds keys up too, until just after it's back.
    read_for(200ms, slow)
    Link.press("p")
    read_for(4s, slow)
    expect screen_from(Link.output()).contains("PAUSED") and pause_count() == 1

    // At most one more picture was waiting, and then comes the pause's.
    expect Link.output().count(redraw_start) <= pictures_begun + 2
  })

  // Each tick has a picture, as do the title, setting off and the pause.
  expect game.phase is :paused and game.trip.car.ticks <= Link.written().count(redraw_start) - 3
  var player = Player(:driving, seed: 5)
  player.drive_to_time(40ms * game.trip.car.ticks)
  expect game.trip == player.game.trip
}

test "a P that was held up by a freeze doesn't drive on, however long the pause takes to send" {
  game = play_on_link((each(400, 2_000), 24), () => {
    read_for(1s, slow)
    stop_for(2s)

    // The key arrives as the pause's picture begins.
    begun = Link.written().count(redraw_start)
    while Link.written().count(redraw_start) == begun { read_for(10ms, slow) }
    Link.press("p")
    read_for(3s, slow)
  })

  expect game.phase is :paused and pause_count() == 1
}

test "a signal partway through a picture lets it finish, and the terminal is put back" {
  run_as_written()
  Env.vars["TERM"] = "xterm-256color"
  Terminal.columns = 1_000
  Signals.after(100ms, :term)
  with Stdin, Stdout = link.NearEnd {} { _ = tasks.all(() => main(), () => read_for(4s, slow)) }

  (picture, after) = Link.output().cut_text(redraw_end)
  expect picture.contains("HAND OUT THE WINDOW") and Link.output().count(redraw_start) == 1
  expect after?.ends_with(leave_screen) == true and Signals.exit_signal == :term
}

test "a terminal that's briefly too small pauses the trip, even in the middle of a slow picture" (
  columns: Columns,
  hundredths: Hundredths,
) {
  lead_in = 1s + 10ms * hundredths
  small = each((79, 24), (columns, 23))
  for (time, size) in [(lead_in, small), (lead_in + 50ms, (columns, 24))] {
    Terminal.after(1s + time, size.0, size.1)  // The title takes a second.
    Signals.after(1s + time, :winch)
  }

  game = play_on_link((columns, 24), () => read_for(lead_in + 4s, slow))
  expect game.phase is :paused
}
