// The driver, who reacts to the road and takes no notice of the passenger.
import ./road { Road, Speed, Zone, sign_width, truck_width, window_columns }

// The car covers a step in each tick for each km/h. No speed comes to a whole column in a tick, so
// every column of the scenery passes under every column of the hand.
pub const steps_per_column = 180

// The driver reacts once a sign has come this far across the window, so the player reads it first.
const reaction_column = 54

pub type Car {
  pub readonly steps: Int = 0,
  pub readonly ticks: Int = 0,
  pub readonly speed: Speed = 90,
  limit: Speed = 90,  // from the last sign
}

pub fn Car.new() -> Car { Car {} }

// In columns.
pub fn Car.traveled(self) -> Int { @steps / steps_per_column }

// The narrowest window shows the whole of some sign, or at least 8 columns of some truck.
pub spec fn has_cause_in_view(road: Road, traveled: Int) -> Bool {
  road.signs.any(sign => 0 <= sign.column(traveled) <= window_columns - sign_width)
    or road.trucks.any(truck => 8 - truck_width <= truck.column(traveled) <= window_columns - 8)
}

// Drives for one tick.
pub fn Car.drive(edit self, road: Road) {
  claim if @speed != old @speed { has_cause_in_view(road, @traveled()) }
  claim (@speed - old @speed).abs() <= 1

  @steps += @speed
  @ticks += 1
  if sign_to_obey(road, @traveled()) is some(zone) { @limit = zone.limit }
  wanted = wanted_speed(road, @traveled(), @limit) else return

  // 1 km/h in every other tick is firm braking, but leaves time to answer it.
  if @ticks % 2 == 0 { @speed += (wanted - @speed).sign() }
}

// Returns none if there's nothing to react to, and then the driver holds the speed.
fn wanted_speed(road: Road, traveled: Int, limit: Speed) -> Speed? {
  if sign_to_obey(road, traveled) is some(zone) { return zone.limit }
  for truck in road.trucks {
    if speed_near_truck(truck.column(traveled), limit) is some(speed) { return speed }
  }

  none
}

fn sign_to_obey(road: Road, traveled: Int) -> Zone? {
  road.signs.first_where(sign => 0 <= sign.column(traveled) <= reaction_column)?.zone
}

table speed_near_truck(tail_column: Int, limit: Speed) -> Speed? {
  43..=64 | _ => 65     // hanging back behind it
  5..=42  | _ => 105    // overtaking
  -16..=4 | _ => limit  // easing off, while its cab is still in view
  _       | _ => none
}
