// The driver, who reacts to the road and takes no notice of the passenger.
import ./road { Road, Sign, Speed, Zone, sign_width, truck_width, window_columns }

// The car covers a step in each tick for each km/h. No speed comes to a whole column in a tick, so
// every column of the scenery passes under every column of the hand.
pub const steps_per_column = 180

// The driver reacts once a sign has come this far across the window, so the player reads it first.
const reaction_column = 54

pub type Car {
  pub readonly steps: Size = 0,
  pub readonly ticks: Int = 0,
  pub readonly speed: Speed = 90,
  limit: Speed = 90,  // from the last sign
}

pub fn Car.new() -> Car { Car {} }

// In columns.
pub fn Car.traveled(self) -> Size { @steps / steps_per_column }

// The narrowest window shows the whole of this sign.
spec fn is_sign_in_view(sign: Sign, traveled: Int) -> Bool {
  0 <= sign.column(traveled) <= window_columns - sign_width
}

// The narrowest window shows at least 8 columns of some truck.
spec fn has_truck_in_view(road: Road, traveled: Int) -> Bool {
  road.trucks.any(truck => 8 - truck_width <= truck.column(traveled) <= window_columns - 8)
}

pub spec fn has_cause_in_view(road: Road, traveled: Int) -> Bool {
  road.signs.any(sign => is_sign_in_view(sign, traveled)) or has_truck_in_view(road, traveled)
}

// The speed has gone 1 km/h toward `wanted` if this is an even tick, and otherwise hasn't changed.
spec fn has_eased_toward(before: Car, after: Car, wanted: Int) -> Bool {
  if after.ticks % 2 != 0 { return after.speed == before.speed }
  after.speed == min(max(wanted, before.speed - 1), before.speed + 1)
}

// The driver heads for the number on a sign that's far enough across the window. With no such sign,
// a truck calls for 65 km/h, then 105, and then the last sign's limit. Nothing else calls for a
// change.
spec fn has_heeded_the_road(before: Car, after: Car, road: Road) -> Bool {
  traveled = after.traveled()
  if road.signs.any(sign => 0 <= sign.column(traveled) <= 54) {
    return has_eased_toward(before, after, after.limit)
      and road.signs.any(
        sign => 0 <= sign.column(traveled) <= 54 and sign.zone.limit == after.limit
      )
  }

  if after.limit != before.limit { return false }
  if not road.trucks.any(truck => -16 <= truck.column(traveled) <= 64) {
    return after.speed == before.speed
  }

  road.trucks.any(truck => {
    tail = truck.column(traveled)
    wanted = if tail > 42 { 65 } else if tail > 4 { 105 } else { after.limit }
    -16 <= tail <= 64 and has_eased_toward(before, after, wanted)
  })
}

pub spec fn has_driven_one_tick(before: Car, after: Car, road: Road) -> Bool {
  after.ticks == before.ticks + 1
    and after.steps == before.steps + before.speed
    and has_heeded_the_road(before, after, road)
}

// Drives for one tick.
pub fn Car.drive(edit self, road: Road) {
  claim has_driven_one_tick(old self, self, road)
  claim if @speed != old @speed { has_cause_in_view(road, @traveled()) }
  claim (@speed - old @speed).abs() <= 1

  // A sign never misleads: unless there's a truck, the car goes the way that a sign in view points.
  claim if @speed != old @speed and not has_truck_in_view(road, @traveled()) {
    road.signs.any(sign => {
      is_sign_in_view(sign, @traveled())
        and (sign.zone.limit - @speed).abs() < (sign.zone.limit - old @speed).abs()
    })
  }

  // Stopping ends the trip, so it must never happen until a sign has said to stop.
  claim if @speed == 0 and old @speed > 0 { @limit == 0 }

  // No column of the scenery goes by unmeasured.
  claim 0 <= @traveled() - (old self).traveled() <= 1

  @steps += @speed
  @ticks += 1
  if sign_to_obey(road, @traveled()) is some(zone) { @limit = zone.limit }
  wanted = wanted_speed(road, @traveled(), @limit) else return

  // 1 km/h in every other tick is firm braking, but leaves time to answer it.
  if @ticks % 2 == 0 { @speed += (wanted - @speed).sign() }
}

// Returns none if there's nothing to react to, and then the driver holds the speed.
fn wanted_speed(road: Road, traveled: Int, limit: Speed) -> Speed? {
  if sign_to_obey(road, traveled) is some(zone) { return zone.limit }
  for truck in road.trucks {
    if speed_near_truck(truck.column(traveled), limit) is some(speed) { return speed }
  }

  none
}

fn sign_to_obey(road: Road, traveled: Int) -> Zone? {
  road.signs.first_where(sign => 0 <= sign.column(traveled) <= reaction_column)?.zone
}

table speed_near_truck(tail_column: Int, limit: Speed) -> Speed? {
  43..=64 | _ => 65     // hanging back behind it
  5..=42  | _ => 105    // overtaking
  -16..=4 | _ => limit  // easing off, while its cab is still in view
  _       | _ => none
}
