// A player for the tests, who presses real keys and looks at the real screen. A Session runs the
// view with no terminal.
import extra/term_ui as ui
import extra/tui { Frame }
import ./app { App, Phase }
import ./dashboard
import ./driver { Choice }
import ./view

// Keys for a test to draw from.
pub table Key  | bytes: Str {
  space        | " "
  enter        | "\r"
  pause        | "p"
  again        | "r"
  higher       | "w"
  other_driver | "d"
}

pub data Player { game: App, session: ui.Session, size: (Int, Int) }

// Starts the game, and plays it as far as this phase. `keys` are pressed just after setting off.
pub fn Player.new(
  phase: Phase,
  seed: Int = 1,
  choice: Choice = :steady,
  size: (Int, Int) = (80, 24),
  keys: Str = "",
) -> Player {
  var player = Player { game: App.new(seed, choice), session: ui.Session.new(size), size }
  _ = player.frame()
  if phase is not :title { _ = player.press(" {keys}") }
  if phase is :paused { _ = player.press("p") }
  if phase is :arrived { player.drive_home() }
  expect player.game.phase == phase
  player
}

pub fn Player.frame(edit self) -> Frame {
  edit game = @game
  size = @size
  @session.render((edit provider) => with ui.View = edit provider {
    view.show(edit game, size, status: :caught_up)
  })
}

pub fn Player.screen(edit self) -> Text { @frame().text() }

// Returns the screen after these keys.
pub fn Player.press(edit self, keys: Str) -> Text {
  @session.send_keys(keys)
  @screen()
}

// Drives until the trip is this old, and then presses these keys.
pub fn Player.press_at(edit self, time: Duration, keys: Str) {
  @drive_to_time(time)
  _ = @press(keys)
}

pub fn Player.resize(edit self, size: (Int, Int)) {
  @size = size
  @session.resize(size)
}

pub fn Player.wait(edit self, ticks: Int) {
  for _ in 0..ticks {
    @session.advance(40ms)
    _ = @frame()
  }
}

// This and the next two skip the timer and the frames on the way, which would take most of a test's
// time.
pub fn Player.drive_home(edit self) {
  while @game.phase is :driving { @game.tick() }
}

// Drives until the car has traveled this many columns, or is home.
pub fn Player.drive_to_place(edit self, place: Int) {
  while @game.phase is :driving and @game.trip.car.traveled() < place { @game.tick() }
}

// Drives until the trip is this old.
pub fn Player.drive_to_time(edit self, time: Duration) {
  while 40ms * @game.trip.car.ticks < time {
    expect @game.phase is :driving
    @game.tick()
  }
}

// Returns the 80 by 24 screen without its window, which takes most of the time to paint.
pub fn Player.dashboard(self) -> Text {
  header = dashboard.paint_header(@game.trip, 80)
  door = dashboard.paint_door(@game.trip, @game.phase, 80, 3)
  (header.lines() + door.lines()).join("\n")
}

// Reads the line above the gauges, from a screen of 24 rows or a `dashboard`.
pub fn advice_line(screen: Str) -> Text {
  lines = screen.lines()
  copy lines[lines.size - 3].trim()
}

// Reads the number that follows a word such as "Air" or "Score".
pub fn number_after(screen: Str, word: Str) -> Int {
  after = screen.cut_text("{word} ").1 else panic("there's no {word} in {screen}")
  digits = after.cut(' ').0.replace(",", "").replace("°", "").replace("%", "")
  digits.to_int() else panic("there's no number after {word} in {screen}")
}

// Reads one of the counts in the results.
pub fn tally(results: Str, title: Str) -> Int {
  after = results.cut_text(title).1 else panic("there's no {title} in {results}")
  after.words().first()?.to_int() else panic("there's no number after {title} in {results}")
}

// Reads the last word before the bar on the top line.
pub fn name_at_wheel(screen: Str) -> Text {
  before_bar = screen.lines()[0].cut_text("●").0.replace("━", "")
  copy before_bar.words().last() else panic("the top line is empty in {screen}")
}
