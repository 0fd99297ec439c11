// The driver, who reacts to the road and takes no notice of the passenger.
import ./road { Road, Speed, sign_width, window_columns }

// The car covers a step in each tick for each km/h. No speed comes to a whole column in a tick, so
// every column of the scenery passes under every column of the hand.
pub const steps_per_column = 180

// The driver reacts once a sign has come this far across the window, so the player reads it first.
const reaction_column = 56

pub type Car {
  pub readonly steps: Int = 0,
  pub readonly ticks: Int = 0,
  pub readonly speed: Speed = 90,
}

pub fn Car.new() -> Car { Car {} }

// In columns.
pub fn Car.traveled(self) -> Int { @steps / steps_per_column }

// Some sign is wholly inside the narrowest window.
pub spec fn has_cause_in_view(road: Road, traveled: Int) -> Bool {
  any sign in road.signs {
    traveled <= sign.place <= traveled + window_columns - sign_width
  }
}

// Drives for one tick.
pub fn Car.drive(edit self, road: Road) {
  claim if @speed != old @speed { has_cause_in_view(road, @traveled()) }
  claim (@speed - old @speed).abs() <= 1

  @steps += @speed
  @ticks += 1
  wanted = wanted_speed(road, @traveled()) else return

  // 1 km/h in every other tick is firm braking, but leaves time to answer it.
  if @ticks % 2 == 0 { @speed += (wanted - @speed).sign() }
}

// Returns none if there's nothing to react to, and then the driver holds the speed.
fn wanted_speed(road: Road, traveled: Int) -> Speed? {
  sign = try road.signs.first_where(sign => 0 <= sign.column(traveled) <= reaction_column)
  sign.zone.limit
}
