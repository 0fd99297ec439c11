// A stand-in for a fair player, who goes by the screen and presses at most five keys a second.
import ./hand { Move }
import ./player { Player }
import ./trip { Trip }

// The row to aim for: over whatever is under the hand, and rising in time for what's ahead.
fn row_to_aim_for(trip: Trip) -> F64 {
  var row = 1.0
  for target in trip.card.targets {
    kind = target.object.kind
    distance = target.object.place - trip.car.traveled() - 14
    if not (-kind.width() < distance < 50) { continue }
    seconds_away = F64(max(distance - 8, 0)) * 7.2 / F64(max(trip.car.speed, 50))
    row = max(row, F64(kind.art().size.ceil_div(2)) - 2.0 * max(seconds_away - 0.5, 0.0))
  }

  row + 0.5
}

// `misjudged_rows` makes the pilot aim that much too high, or too low if it's negative.
pub fn next_move(trip: Trip, misjudged_rows: Int = 0) -> Move? {
  if trip.car.ticks % 5 != 0 { return none }
  error = row_to_aim_for(trip) + F64(misjudged_rows) - F64(trip.hand.underside(0)) / 2.0 - 0.25
  lift = 15_000.0 * (1.0 + error / 2.5)
  tilt = (lift / F64(trip.airspeed().pow(2))).round().to_int_clamped(-1, 9)
  if tilt == trip.hand.tilt { return none }
  if tilt > trip.hand.tilt { :tilt_up } else { :tilt_down }
}

// Like the player's ways of driving, this skips the keys, the timer and the frames.
pub fn fly_one_tick(edit player: Player, misjudged_rows: Int = 0) {
  if next_move(player.game.trip, misjudged_rows) is some(move) { player.game.steer(move) }
  player.game.tick()
}
