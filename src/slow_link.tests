// Plays the whole program on a link that keeps going, which slows the trip but never pauses it.
import sockets { FakeSignals }
import system { FakeEnv, FakeLog }
import unix { FakeTerminal }
import ./link {
  Columns, Hundredths, Link, fast, pause_count, play_on_link, read_for, slow, stop_for,
}
import ./output { redraw_start, screen_from }

with Env = FakeEnv.new(),
  Link = link.Buffer.new(),
  Log = FakeLog.new(),
  Signals = FakeSignals.new(),
  Terminal = FakeTerminal.new()

test "at 400 by 110, 64 KB a second doesn't pause the trip in two minutes, and it gets on" {
  set_time_limit(480s)
  game = play_on_link((400, 110), () => read_for(2m, slow))
  expect pause_count() == 0 and game.phase is :driving and game.trip.card.total() >= 10
}

test "at 400 by 110 and 64 KB a second, the keys work as usual" {
  set_time_limit(120s)
  _ = play_on_link((400, 110), () => {
    read_for(5s, slow)
    Link.press("w")
    read_for(2s, slow)
    expect screen_from(Link.output()).contains("Tilt 9°") and pause_count() == 0

    Link.press("p")
    read_for(2s, slow)
    expect screen_from(Link.output()).contains("PAUSED")

    Link.press("p")
    read_for(20s, slow)
    expect not screen_from(Link.output()).contains("PAUSED") and pause_count() == 1
  })
}

test "at 80 by 24 and 64 KB a second, a whole trip has no pause and ends on the usual score" {
  set_time_limit(120s)
  _ = play_on_link((80, 24), () => read_for(4m, slow))
  expect pause_count() == 0 and Link.output().contains("You scored 405 of 7,700")
}

test "at 80 by 24 on a fast link, a whole trip takes 165 seconds" {
  set_time_limit(120s)
  _ = play_on_link((80, 24), () => {
    read_for(164500ms, fast)
    expect not Link.output().contains("You scored")
    read_for(1s, fast)
    expect Link.output().contains("You scored 405 of 7,700")
  })
}

// None of these leaves the terminal for 0.4 s without taking output.
type Spell = steady | hiccup | tilt
type Spells = List<Spell> where it.size <= 4
type BytesPerRead = Int where slow <= it <= 2 * slow

test "a link that keeps going never pauses the trip, loses a key or skips a tick's redraw" (
  columns: Columns,
  bytes_per_read: BytesPerRead,
  spells: Spells,
) {
  game = play_on_link((columns, 24), () => {
    for spell in spells {
      if spell is :hiccup { stop_for(300ms) }
      if spell is :tilt { Link.press("w") }
      read_for(250ms, bytes_per_read)
    }

    read_for(4s, bytes_per_read)
    expect screen_from(Link.output())
      .contains("Tilt {6 + 3 * spells.count(spell => spell is :tilt)}°")
  })

  expect pause_count() == 0 and game.phase is :driving

  // The title and setting off have a redraw each too, but a tick that comes with the Q has none.
  expect 3 <= game.trip.car.ticks <= Link.written().count(redraw_start) - 2 + 1
}

test "a terminal that's briefly too small pauses the trip, even in the middle of a slow redraw" (
  columns: Columns,
  hundredths: Hundredths,
) {
  lead_in = 1s + 10ms * hundredths
  small = each((79, 24), (columns, 23))
  for (time, size) in [(lead_in, small), (lead_in + 50ms, (columns, 24))] {
    Terminal.after(1s + time, size.0, size.1)  // The title takes a second.
    Signals.after(1s + time, :winch)
  }

  game = play_on_link((columns, 24), () => read_for(lead_in + 4s, slow))
  expect game.phase is :paused
}
