// Paints the door below the window, with its gauges.
import ./hand { Hand, degrees_per_notch, max_safe_tilt, max_tilt, min_tilt, weight }
import ./picture { Color, Picture }
import ./trip { Trip }

pub const dashboard_rows = 3

pub const trim: Color = 234
const plain: Color = 252
const faint: Color = 244
const good: Color = 114
const alarm: Color = 203

pub fn paint(trip: Trip, columns: Size) -> Picture {
  var door = Picture.new(columns, dashboard_rows, trim)
  if trip.hand.is_stalled {
    door.write(1, 0, "STALLED! Flatten your hand with Space.", alarm)
  }

  paint_tilt(edit door, trip.hand)
  lift_percent = trip.hand.lift(trip.airspeed()) * 100 / weight
  door.write(33, 1, "Lift {lift_percent}%", if lift_percent >= 100 { good } else { plain })
  door.write(48, 1, "Air {trip.airspeed()} km/h", plain)
  door.write(1, 2, "↑/W tilt up   ↓/S tilt down   Space flatten   Q quit", faint)
  door
}

// A scale with a mark for each notch, which shows where flat is and where the stall begins.
fn paint_tilt(edit door: Picture, flier: Hand) {
  door.write(1, 1, "Tilt {flier.tilt * degrees_per_notch}°", plain)
  for notch in min_tilt..=max_tilt {
    is_stall = notch > max_safe_tilt or (flier.is_stalled and notch > 0)
    mark = match notch {
      _ if notch == flier.tilt => "█"
      0 => "|"
      else => if is_stall { "x" } else { "-" }
    }

    door.write(11 + notch - min_tilt, 1, mark, if is_stall { alarm } else { plain })
  }
}
