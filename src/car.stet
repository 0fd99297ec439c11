// The driver, who reacts to the road and takes no notice of the passenger.
import ./driver { Choice, Driver, speed_for }
import ./road { Road, Sign, Speed, Zone, sign_width, truck_width, window_columns }

// The car covers a step in each tick for each km/h. No speed comes to a whole column in a tick, so
// every column of the scenery passes under every column of the hand.
pub const steps_per_column = 180

// The driver reacts once a sign has come this far across the window, so the player reads it first.
const reaction_column = 54

pub type Car {
  pub readonly steps: Size = 0,
  pub readonly ticks: Int = 0,
  pub readonly choice: Choice,
  pub readonly driver: Driver,  // who is at the wheel now
  pub readonly speed: Speed,
  zone: Zone = :open_road,  // from the last sign
  takeover: Sign? = none,   // where the wheel last changed hands
}
  // Outside a relay, nobody else ever takes the wheel.
  claim if @choice is not :relay { @driver == @choice.first_driver and @takeover is none }

pub fn Car.new(choice: Choice) -> Car {
  Car { choice, driver: choice.first_driver, speed: speed_for(choice.first_driver, :open_road) }
}

// In columns.
pub fn Car.traveled(self) -> Size { @steps / steps_per_column }

// The narrowest window shows the whole of this sign.
spec fn is_sign_in_view(sign: Sign, traveled: Int) -> Bool {
  0 <= sign.column(traveled) <= window_columns - sign_width
}

// The narrowest window shows at least 8 columns of some truck.
spec fn has_truck_in_view(road: Road, traveled: Int) -> Bool {
  road.trucks.any(truck => 8 - truck_width <= truck.column(traveled) <= window_columns - 8)
}

pub spec fn has_cause_in_view(road: Road, traveled: Int) -> Bool {
  road.signs.any(sign => is_sign_in_view(sign, traveled)) or has_truck_in_view(road, traveled)
}

// The speed has gone 1 km/h toward `wanted` if this is an even tick, or Leadfoot is driving, or the
// driver is taking over. Otherwise it hasn't changed.
spec fn has_eased_toward(before: Car, after: Car, wanted: Int, is_taking_over: Bool) -> Bool {
  is_due = after.ticks % 2 == 0 or after.driver is :leadfoot or is_taking_over
  if not is_due { return after.speed == before.speed }
  after.speed == min(max(wanted, before.speed - 1), before.speed + 1)
}

// The sign's own driver is at the wheel, and heads for their speed for it.
spec fn has_heeded_sign(before: Car, after: Car, road: Road, sign: Sign) -> Bool {
  after.zone == sign.zone
    and after.driver == after.choice.driver_at(road, sign)
    and (if after.driver == before.driver {
      after.takeover == before.takeover
    } else {
      after.takeover == sign
    })
    and has_eased_toward(before, after, speed_for(after.driver, sign.zone), after.takeover == sign)
}

// A sign is heeded once it's far enough across the window. With no such sign, a truck calls for the
// driver's speed behind it, then for overtaking, and then for the last sign. Nothing else calls for
// a change of speed or of driver.
spec fn has_heeded_the_road(before: Car, after: Car, road: Road) -> Bool {
  traveled = after.traveled()
  if road.signs.any(sign => 0 <= sign.column(traveled) <= 54) {
    return road.signs.any(
      sign => 0 <= sign.column(traveled) <= 54 and has_heeded_sign(before, after, road, sign)
    )
  }

  if after.zone != before.zone
      or after.driver != before.driver
      or after.takeover != before.takeover {
    return false
  }

  if not road.trucks.any(truck => -16 <= truck.column(traveled) <= 64) {
    return after.speed == before.speed
  }

  road.trucks.any(truck => {
    tail = truck.column(traveled)
    wanted = if tail > 42 {
      after.driver.behind_truck
    } else if tail > 4 {
      after.driver.overtaking
    } else {
      speed_for(after.driver, after.zone)
    }

    -16 <= tail <= 64 and has_eased_toward(before, after, wanted, is_taking_over: false)
  })
}

pub spec fn has_driven_one_tick(before: Car, after: Car, road: Road) -> Bool {
  after.ticks == before.ticks + 1
    and after.steps == before.steps + before.speed
    and after.choice == before.choice
    and has_heeded_the_road(before, after, road)
}

// Drives for one tick.
pub fn Car.drive(edit self, road: Road) {
  claim has_driven_one_tick(old self, self, road)
  claim if @speed != old @speed { has_cause_in_view(road, @traveled()) }

  // A sign never misleads: unless there's a truck, the car goes the way that a sign in view points.
  claim if @speed != old @speed and not has_truck_in_view(road, @traveled()) {
    road.signs.any(sign => {
      advised = speed_for(@driver, sign.zone)
      is_sign_in_view(sign, @traveled()) and (advised - @speed).abs() < (advised - old @speed).abs()
    })
  }

  // Stopping ends the trip, so it must never happen until a sign has said to stop.
  claim if @speed == 0 and old @speed > 0 { @zone is :home }

  // No column of the scenery goes by unmeasured.
  claim 0 <= @traveled() - (old self).traveled() <= 1

  @steps += @speed
  @ticks += 1
  if sign_to_obey(road, @traveled()) is some(sign) {
    next_driver = @choice.driver_at(road, sign)
    if next_driver != @driver { @takeover = sign }
    (@driver, @zone) = (next_driver, sign.zone)
    @ease_toward(speed_for(@driver, @zone), is_taking_over: @takeover == sign)
  } else if @speed_for_trucks(road) is some(wanted) {
    @ease_toward(wanted, is_taking_over: false)
  }
}

fn Car.ease_toward(edit self, wanted: Speed, is_taking_over: Bool) {
  // 1 km/h in every other tick is firm braking, but leaves time to answer it. At that rate
  // Leadfoot, or a driver who takes over in a village, wouldn't always reach a sign's speed in
  // time.
  if @ticks % 2 == 0 or @driver is :leadfoot or is_taking_over {
    @speed += (wanted - @speed).sign()
  }
}

// Whether the speed will change within this many ticks, and for a sign. Nothing that the player
// does affects the car, so that can be known ahead.
pub fn Car.will_heed_sign_within(self, ticks: Int, road: Road) -> Bool {
  claim if result {
    road.signs.any(sign => 0 <= sign.column(@traveled()) <= 54 + ticks)
  }

  var later = self
  for tick in 0..ticks {
    invariant 0 <= later.traveled() - @traveled() <= tick

    later.drive(road)
    if later.speed != @speed { return sign_to_obey(road, later.traveled()) is not none }
  }

  false
}

// Returns none if there's no truck to react to.
fn Car.speed_for_trucks(self, road: Road) -> Speed? {
  for truck in road.trucks {
    if speed_near_truck(truck.column(@traveled()), @driver, @zone) is some(speed) { return speed }
  }

  none
}

fn sign_to_obey(road: Road, traveled: Int) -> Sign? {
  road.signs.first_where(sign => 0 <= sign.column(traveled) <= reaction_column)
}

table speed_near_truck(tail_column: Int, driver: Driver, zone: Zone) -> Speed? {
  43..=64 | _ | _ => driver.behind_truck
  5..=42  | _ | _ => driver.overtaking
  -16..=4 | _ | _ => speed_for(driver, zone)  // easing off, while its cab is still in view
  _       | _ | _ => none
}
