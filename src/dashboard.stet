// Paints the score above the window, and the door below it with its gauges.
import ./app { Phase }
import ./driver { Driver, speed_for }
import ./hand { Airspeed, Hand, degrees_per_notch, max_safe_tilt, max_tilt, min_tilt, weight }
import ./picture { Color, Picture }
import ./road { Zone, window_columns, wrist_column }
import ./score { points }
import ./trip { Trip }

pub const header_rows = 1
pub const door_rows = 3

pub const trim: Color = 234
const plain: Color = 252
const faint: Color = 244
const good: Color = 114
const notice: Color = 221
const alarm: Color = 203

const progress_width = 30

pub fn paint_header(trip: Trip, columns: Size) -> Picture {
  var header = Picture.new(columns, header_rows, trim)
  header.write(1, 0, "Score {trip.card.total().with_commas()}", notice)
  if trip.card.last_result() is some(rows) { header.write(20, 0, "Last: {verdict(rows)}", plain) }
  header.write(32, 0, trip.car.driver.title, plain)
  done = progress_width * trip.card.passed_count() / trip.card.targets.size
  header.write(43, 0, "{"━".repeat(done)}●", good)
  header.write(44 + done, 0, "{"─".repeat(progress_width - done)} Home", faint)
  header
}

fn verdict(rows_clear: Int) -> Text {
  if rows_clear < 0 { return "bump" }
  if points(rows_clear) == 0 { "far" } else { "+{points(rows_clear)}" }
}

pub fn paint_door(trip: Trip, phase: Phase, columns: Size, rows: Size) -> Picture {
  var door = Picture.new(columns, rows, trim)
  if trip.hand.is_stalled and stall_advice(phase) is some(text) {
    door.write(1, 0, text, alarm)
  } else if trip.cheer() is some(skims) {
    door.write(1, 0, "{skims} skims in a row!", good)
  } else if hint(trip) is some(text) {
    door.write(1, 0, text, notice)
  }

  paint_tilt(edit door, trip.hand)
  percent = lift_percent(trip.hand, trip.airspeed())
  door.write(33, 1, "Lift {percent}%", if percent >= 100 { good } else { plain })
  door.write(48, 1, "Air {trip.airspeed()} km/h", plain)
  door.write(65, 1, "Car {trip.car.speed} km/h", faint)
  door.write(1, 2, key_help(phase), faint)
  door
}

fn lift_percent(flier: Hand, airspeed: Airspeed) -> Int { flier.lift(airspeed) * 100 / weight }

table stall_advice(phase: Phase) -> Str? {
  :driving           => "STALLED! Flatten your hand with Space."
  :paused            => "STALLED! Drive on with P, then flatten your hand with Space."
  :title or :arrived => none
}

table key_help(phase: Phase) -> Str {
  :title or :driving or :paused => "↑/W tilt up   ↓/S tilt down   Space flatten   P pause   Q quit"
  :arrived                      => "Enter new road   R same road   D driver   Q quit"
}

fn air_to_come(zone: Zone, driver: Driver) -> Text {
  speed = speed_for(driver, zone)
  level = Hand.new(speed)
  forecast = "{driver.title} will do {speed} km/h, "
    + "where {level.tilt * degrees_per_notch}° gives {lift_percent(level, speed)}% lift."

  match zone {
    :fields => "Open road: {forecast}"
    :village => "Village: {forecast} Climb early."
    :woods => "Bends: {forecast}"
    :highway => "Highway: {forecast}"
    :trucks => "Trucks ahead: {forecast}"
    :home => "Home: the air is about to run out."
  }
}

// Spells out the sign or the truck that's coming up.
fn hint(trip: Trip) -> Text? {
  traveled = trip.car.traveled()
  if trip.road.sign_in_window(traveled) is some(sign) {
    return air_to_come(sign.zone, trip.car.choice.driver_at(trip.road, sign))
  }

  if trip.road.trucks.any(truck => wrist_column < truck.column(traveled) < window_columns) {
    return "Truck! In its wake, a blast (≈) throws you up and a lull (·) drops you."
  }

  none
}

// A scale with a mark for each notch, which shows where flat is and where the stall begins.
fn paint_tilt(edit door: Picture, flier: Hand) {
  door.write(1, 1, "Tilt {flier.tilt * degrees_per_notch}°", plain)
  for notch in min_tilt..=max_tilt {
    is_stall = notch > max_safe_tilt or (flier.is_stalled and notch > 0)
    mark = match notch {
      _ if notch == flier.tilt => "█"
      0 => "|"
      else => if is_stall { "x" } else { "-" }
    }

    door.write(11 + notch - min_tilt, 1, mark, if is_stall { alarm } else { plain })
  }
}
