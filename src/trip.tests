test "every trip passes three villages at their limit, and gets home" (seed: Int) {
  var trip = Trip.new(seed), villages = 0
  while not trip.is_over() {
    expect tick_time * trip.car.ticks < 4m
    speed_before = trip.car.speed
    trip.tick()
    if speed_before > 50 and trip.car.speed == 50 { villages += 1 }
  }

  expect villages == 3
  expect trip.road.signs.last()?.zone == :home
  expect trip.road.signs.last() is some(home) and 0 <= home.column(trip.car.traveled()) < 60
}

test "a seed always gives the same road, and seeds differ" {
  expect Trip.new(7).road == Trip.new(7).road
  expect [1, 2, 3].any(seed => Trip.new(seed).road != Trip.new(7).road)
}
