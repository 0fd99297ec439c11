// What the screen shows, and what each key does.
import extra/term_ui as ui
import extra/tui { Frame }
import ./dashboard
import ./hand { Hand }
import ./scene
import ./trip { Trip, tick_time }

// This runs again after every key or timer, so it changes the state only inside a handler.
pub fn show(edit trip: Trip) {
  steer(edit trip.hand)
  if not trip.is_over() and ui.every("tick", tick_time) { trip.tick() }
  if ui.is_pressed(:char('q')) { ui.quit() }

  ui.canvas((edit frame) => draw(edit frame, trip))
}

fn draw(edit frame: Frame, trip: Trip) {
  dashboard.paint_header(trip, frame.columns).put_on(edit frame, 0)
  scene.paint(trip, frame.columns).put_on(edit frame, dashboard.header_rows)
  dashboard.paint_door(trip, frame.columns)
    .put_on(edit frame, dashboard.header_rows + scene.scene_rows)
}

fn steer(edit wrist: Hand) {
  if ui.is_pressed(:up) or is_letter_pressed('w') { wrist.tilt_up() }
  if ui.is_pressed(:down) or is_letter_pressed('s') { wrist.tilt_down() }
  if ui.is_pressed(:char(' ')) { wrist.flatten() }
}

// Caps Lock makes no difference.
fn is_letter_pressed(letter: Char) -> Bool {
  ui.is_pressed(:char(letter)) or ui.is_pressed(:char(letter.upper_ascii()))
}
