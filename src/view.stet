// What the screen shows, and what each key does.
import extra/term_ui as ui
import extra/tui { Frame }
import ./app { App, Phase }
import ./cards
import ./dashboard { door_rows, header_rows }
import ./hand { Move }
import ./picture { Picture }
import ./road { window_columns }
import ./route
import ./scene { scene_rows }
import ./trip { tick_time }
import ./watch { Status }

const screen_rows = header_rows + scene_rows + door_rows

pub fn has_room(columns: Int, rows: Int) -> Bool {
  columns >= window_columns and rows >= screen_rows
}

spec fn is_as_left(before: App, after: App) -> Bool {
  after.trip == before.trip
    and after.seed == before.seed
    and after.next_choice == before.next_choice
    and after.best_scores == before.best_scores
    and (after.phase == before.phase or (before.phase is :driving and after.phase is :paused))
}

// This runs several times after every key or timer, so it changes the state only inside a handler,
// apart from pausing, which is harmless to repeat.
//
// The terminal's size is passed in because `ui.with_size` gives the last frame's, which would let a
// tick through just after the terminal shrinks.
pub fn show(edit game: App, size: (Int, Int), status: Status) {
  spec can_be_seen = size.0 >= 80 and size.1 >= 24 and status is not :frozen

  // The trip moves only on a beat of the timer, once, and only while the road shows.
  claim App.tick.calls.size <= 1
  claim before App.tick(_) { ui.every returned true and can_be_seen }
  claim after ui.every(_, _) returned true { App.tick called }
  claim if size.0 >= 80 and size.1 >= 24 { ui.canvas called }
  claim never uses trip.Trip.tick except [App.tick]

  // It never gets ahead of a redraw that the terminal is still taking.
  claim if status is :busy { App.tick never called }

  // Whatever is pressed while the game can't be seen, the player finds it as it was, or paused.
  claim if not can_be_seen { is_as_left(old game, game) }

  // However soon the road is back, the trip waits for the player.
  claim if not can_be_seen { game.phase is not :driving }

  // The same goes for Ctrl-Z.
  claim if is_suspending returned true { is_as_left(old game, game) and game.phase is not :driving }

  // Only those and the player's own key ever pause it.
  claim before App.pause(_) {
    not can_be_seen or is_suspending returned true or pressed_command returned some(:pause)
  }

  fits = has_room(size.0, size.1)
  is_visible = not is_suspending() and fits and status is not :frozen
  if not is_visible { game.pause() }
  if is_letter_pressed('q') { ui.quit() }

  // Listen even while hidden: a key only gets here if the last pass asked for it.
  if pressed_command(game.phase) is some(command) and is_visible { obey(edit game, command) }

  // The timer stops while the terminal is busy. Ticks would go by unseen, and term_ui would send
  // their redraw next, and so never get to the keys.
  if game.phase is :driving and status is :caught_up and ui.every("tick", tick_time) { game.tick() }

  if fits {
    ui.canvas((edit frame) => draw(edit frame, game))
  } else {
    ui.text("Make the terminal at least {window_columns} by {screen_rows}, or press Q to quit.")
  }
}

// Notices Ctrl-Z but leaves it to term_ui, which then stops the program.
fn is_suspending() -> Bool {
  var is_pressed = false
  ui.intercept_keys(event => {
    if event is :key(:char('z'), :ctrl) { is_pressed = true }
    false
  })

  is_pressed
}

type Command = resume | steer(Move) | pause | new_road | same_road | change_driver

fn pressed_command(phase: Phase) -> Command? {
  if phase is :title | :arrived and is_letter_pressed('d') { return :change_driver }
  match phase {
    :title | :paused => {
      if ui.is_pressed(:char(' ')) or ui.is_pressed(:enter) or is_letter_pressed('p') {
        return :resume
      }
    }
    :driving => {
      if ui.is_pressed(:up) or is_letter_pressed('w') { return :steer(:tilt_up) }
      if ui.is_pressed(:down) or is_letter_pressed('s') { return :steer(:tilt_down) }
      if ui.is_pressed(:char(' ')) { return :steer(:flatten) }
      if is_letter_pressed('p') { return :pause }
    }
    // Space does nothing here, so that a last try at flying can't dismiss the results.
    :arrived => {
      if ui.is_pressed(:enter) { return :new_road }
      if is_letter_pressed('r') { return :same_road }
    }
  }

  none
}

fn obey(edit game: App, command: Command) {
  match command {
    :resume => game.resume()
    :steer(move) => game.steer(move)
    :pause => game.pause()
    :new_road => game.start_trip(route.random_seed())
    :same_road => game.start_trip(game.seed)
    :change_driver => game.change_driver()
  }
}

// Caps Lock makes no difference.
fn is_letter_pressed(letter: Char) -> Bool {
  ui.is_pressed(:char(letter)) or ui.is_pressed(:char(letter.upper_ascii()))
}

// The window is as wide as the terminal. Spare rows become more of the car, above and below.
fn draw(edit frame: Frame, game: App) {
  // The terminal can shrink between `show` measuring it and this call. A redraw follows.
  if frame.rows < screen_rows { return }

  top = (frame.rows - screen_rows) / 2
  Picture.new(frame.columns, top, dashboard.trim).put_on(edit frame, 0)
  dashboard.paint_header(game.trip, frame.columns).put_on(edit frame, top)

  var window = scene.paint(game.trip, frame.columns)
  cards.paint(edit window, game)
  window.put_on(edit frame, top + header_rows)

  door_top = top + header_rows + scene_rows
  door = dashboard.paint_door(game.trip, game.phase, frame.columns, frame.rows - door_top)
  door.put_on(edit frame, door_top)
}
