// Plays the whole program on a link that stops taking output, which pauses the trip if it lasts.
import sockets { FakeSignals }
import system { FakeEnv, FakeLog }
import unix { FakeTerminal }
import ./link {
  Columns, Hundredths, Link, fast, pause_count, play_on_link, read_for, slow, stop_for,
}
import ./output { redraw_end, redraw_start, screen_from }
import ./player { Key, Player }

with Env = FakeEnv.new(),
  Link = link.Buffer.new(),
  Log = FakeLog.new(),
  Signals = FakeSignals.new(),
  Terminal = FakeTerminal.new()

test "the trip pauses while the terminal is frozen" {
  game = play_on_link((80, 24), is_steady: false, () => {
    read_for(1s, fast)
    Link.clog()
    stop_for(40s)
    read_for(1s, fast)
    screen = screen_from(Link.output())
    expect screen.contains("Car 90 km/h") and screen.contains("PAUSED")
  })

  expect game.trip.car.ticks <= 26
}

type Ticks = Int where 1 <= it <= 40
type Tenths = Int where 0 <= it <= 40
type Keys = List<Key> where it.size <= 6

test "after any freeze the trip is paused just where it froze, whatever was pressed meanwhile" (
  ticks: Ticks,
  tenths: Tenths,
  keys: Keys,
) {
  _ = play_on_link((80, 24), is_steady: false, () => {
    read_for(40ms * ticks - 20ms, fast)
    Link.clog()
    stop_for(600ms)
    for key in keys {
      Link.press(key.bytes)
      stop_for(60ms)
    }

    stop_for(400ms - 60ms * keys.size + 100ms * tenths)
    read_for(1s, fast)
  })

  var player = Player(:driving, seed: 5)
  player.wait(ticks)
  expect screen_from(Link.output()) == player.press("p")
}

test "a stop that's too brief to be a freeze doesn't pause the trip, or lose a key" {
  _ = play_on_link((80, 24), is_steady: false, () => {
    read_for(1s, fast)
    Link.clog()
    stop_for(200ms)
    Link.press("w")
    stop_for(100ms)
    read_for(700ms, fast)
  })

  expect screen_from(Link.output()).contains("Tilt 9°") and pause_count() == 0
}

test "after a freeze, the player can drive on" {
  _ = play_on_link((80, 24), is_steady: false, () => {
    read_for(1s, fast)
    Link.clog()
    stop_for(2s)
    read_for(1s, fast)
    Link.press("p")
    read_for(1s, fast)
  })

  expect not screen_from(Link.output()).contains("PAUSED") and pause_count() == 1
}

test "a slow link that stops partway through a redraw pauses the trip, and takes no key" {
  _ = play_on_link((400, 110), () => {
    read_for(3s, slow)
    expect pause_count() == 0
    expect Link.output().count(redraw_start) > Link.output().count(redraw_end)

    stop_for(5s)
    Link.press("w")
    stop_for(5s)
    read_for(3s, slow)
    screen = screen_from(Link.output())
    expect screen.contains("PAUSED") and screen.contains("Tilt 6°") and screen.contains("Score 0 ")
  })
}

test "at 200 by 50, a slow link that stops for three seconds pauses the trip once, until P" {
  set_time_limit(120s)
  _ = play_on_link((200, 50), () => {
    read_for(3s, slow)
    stop_for(3s)
    read_for(10s, slow)
    expect screen_from(Link.output()).contains("PAUSED") and pause_count() == 1

    Link.press("p")
    read_for(1m, slow)
    expect not screen_from(Link.output()).contains("PAUSED") and pause_count() == 1
  })
}

test "however slow a link was, once it stops the trip waits where it was, whatever is pressed" (
  columns: Columns,
  hundredths: Hundredths,
  key: Key,
) {
  game = play_on_link((columns, 24), () => {
    read_for(10ms * hundredths, slow)
    stop_for(1s)
    Link.press(key.bytes)
    stop_for(1s)
    redraws_begun = Link.written().count(redraw_start)

    // A hung connection holds keys up too, until just after it's back.
    read_for(200ms, slow)
    Link.press("p")
    read_for(4s, slow)
    expect screen_from(Link.output()).contains("PAUSED") and pause_count() == 1

    // At most one more redraw was waiting, and then comes the pause's.
    expect Link.output().count(redraw_start) <= redraws_begun + 2
  })

  // Each tick has a redraw, as do the title, setting off and the pause.
  expect game.phase is :paused and game.trip.car.ticks <= Link.written().count(redraw_start) - 3
  var player = Player(:driving, seed: 5)
  player.drive_to_time(40ms * game.trip.car.ticks)
  expect game.trip == player.game.trip
}

test "a P that was held up by a freeze doesn't drive on, however long the pause takes to send" {
  game = play_on_link((each(400, 2_000), 24), () => {
    read_for(1s, slow)
    stop_for(2s)

    // The key arrives as the pause's redraw begins.
    begun = Link.written().count(redraw_start)
    while Link.written().count(redraw_start) == begun { read_for(10ms, slow) }
    Link.press("p")
    read_for(3s, slow)
  })

  expect game.phase is :paused and pause_count() == 1
}
