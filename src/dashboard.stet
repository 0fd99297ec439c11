// Paints the score above the window, and the door below it with its gauges.
import ./app { Phase }
import ./driver { Driver, speed_for }
import ./hand {
  Hand, degrees_per_notch, level_tilt, lift_at, max_safe_tilt, max_tilt, min_tilt, weight,
}
import ./picture { Color, Picture }
import ./road { Zone }
import ./score { points }
import ./trip { Message, Trip }

pub const header_rows = 1
pub const door_rows = 3

pub const trim: Color = 234
const plain: Color = 252
const faint: Color = 244
const good: Color = 114
const notice: Color = 221
const alarm: Color = 203

const progress_width = 30

pub fn paint_header(trip: Trip, columns: Size) -> Picture {
  var header = Picture.new(columns, header_rows, trim)
  header.write(1, 0, "Score {trip.card.total().with_commas()}", notice)
  if trip.card.last_result() is some(rows) { header.write(20, 0, "Last: {verdict(rows)}", plain) }
  header.write(32, 0, trip.car.driver.title, plain)
  done = progress_width * trip.card.passed_count() / trip.card.targets.size
  header.write(43, 0, "{"━".repeat(done)}●", good)
  header.write(44 + done, 0, "{"─".repeat(progress_width - done)} Home", faint)
  header
}

fn verdict(rows_clear: Int) -> Text {
  if rows_clear < 0 { return "bump" }
  if points(rows_clear) == 0 { "far" } else { "+{points(rows_clear)}" }
}

pub fn paint_door(trip: Trip, phase: Phase, columns: Size, rows: Size) -> Picture {
  var door = Picture.new(columns, rows, trim)
  if trip.message() is some(message) {
    door.write(1, 0, words_for(message, phase), color_for(message))
  }

  paint_tilt(edit door, trip.hand)
  percent = lift_percent(trip.hand.lift(trip.airspeed()))
  door.write(33, 1, "Lift {percent}%", if percent >= 100 { good } else { plain })
  door.write(48, 1, "Air {trip.airspeed()} km/h", plain)
  door.write(65, 1, "Car {trip.car.speed} km/h", faint)
  door.write(1, 2, key_help(phase), faint)
  door
}

fn lift_percent(lift: Int) -> Int { lift * 100 / weight }

table key_help(phase: Phase) -> Str {
  :title or :driving or :paused => "↑/W tilt up   ↓/S tilt down   Space flatten   P pause   Q quit"
  :arrived                      => "Enter new road   R same road   D driver   Q quit"
}

fn words_for(message: Message, phase: Phase) -> Text {
  match message {
    :stall if phase is :paused => "STALLED! Drive on with P, then flatten your hand with Space."
    :stall => "STALLED! Flatten your hand with Space."
    :cheer(skims) => "{skims} skims in a row!"
    :sign(zone, driver) => sign_advice(zone, driver)
    :truck => "Truck! In its wake, a blast (≈) throws you up and a lull (·) drops you."
  }
}

table color_for(message: Message) -> Color {
  :stall                => alarm
  :cheer(_)             => good
  :sign(_, _) or :truck => notice
}

fn sign_advice(zone: Zone, driver: Driver) -> Text {
  speed = speed_for(driver, zone)
  tilt = level_tilt(speed)
  forecast = "{driver.title} will do {speed} km/h, "
    + "where {tilt * degrees_per_notch}° gives {lift_percent(lift_at(tilt, speed))}% lift."

  match zone {
    :open_road => "Open road: {forecast}"
    :village => "Village: {forecast} Climb early."
    :bends => "Bends: {forecast}"
    :highway => "Highway: {forecast}"
    :trucks => "Trucks ahead: {forecast}"
    :home => "Home: the air is about to run out."
  }
}

// A scale with a mark for each notch, which shows where flat is and where the stall begins.
fn paint_tilt(edit door: Picture, flier: Hand) {
  door.write(1, 1, "Tilt {flier.tilt * degrees_per_notch}°", plain)
  for notch in min_tilt..=max_tilt {
    is_stall = notch > max_safe_tilt or (flier.is_stalled and notch > 0)
    mark = match notch {
      _ if notch == flier.tilt => "█"
      0 => "|"
      else => if is_stall { "x" } else { "-" }
    }

    door.write(11 + notch - min_tilt, 1, mark, if is_stall { alarm } else { plain })
  }
}
