// Whole trips on real links, in real time, which takes about nine minutes. After `stet build`:
//
//     PROGRAM=tmp/main stet run slow/links.stet
import tasks
import /test/far_end { FarEnd, fast, slow }

// A pause would last, and so the trip wouldn't end.
fn finish(edit player: FarEnd, bytes_per_read: Int) {
  player.wait_for("You scored 405 of 7,700", 20m, bytes_per_read)
}

table Case     | columns: Int | rows: Int {
  steady_large | 200          | 50
  steady_huge  | 400          | 110
  steady_small | 80           | 24
  keys         | 400          | 110
  short_stop   | 200          | 50
  long_stop    | 400          | 110
  full_speed   | 80           | 24
}

fn play(case: Case) {
  var player = FarEnd(far_end.road_5(), case.columns, case.rows)
  player.set_off()
  start = Clock.monotonic()
  match case {
    :steady_large | :steady_small => finish(edit player, slow)
    :steady_huge => {
      player.wait_for("Score 10 ", 2m, slow)
      player.drive_for(start + 2m - Clock.monotonic())
    }
    :keys => {
      player.drive_for(5s)
      player.press("w")
      player.wait_for("Tilt 9°", 3s, slow)
      player.press("p")
      player.wait_for("PAUSED", 3s, slow)
      player.press("p")
      player.drive_for(20s)
    }
    :short_stop => {
      player.drive_for(3s)
      _ = tasks.sleep(3s)
      player.read_for(10s, slow)
      if not player.shows("PAUSED") { panic("the trip didn't wait") }
      player.press("p")
      finish(edit player, slow)
    }
    :long_stop => {
      player.drive_for(3s)
      _ = tasks.sleep(5s)
      player.press("w")
      _ = tasks.sleep(5s)
      player.read_for(3s, slow)
      for text in ["PAUSED", "Tilt 6°", "Score 0 "] {
        if not player.shows(text) { panic("it didn't show {text}") }
      }
    }
    :full_speed => {
      finish(edit player, fast)
      if not 164s <= Clock.monotonic() - start <= 167s { panic("the trip didn't take 165 s") }
    }
  }

  Console.print("{case.name} passed in {(Clock.monotonic() - start).seconds()} s")
  player.quit()
}

fn main() { _ = tasks.map(Case.all, case => play(case)) }
