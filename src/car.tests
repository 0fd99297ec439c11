import ./road { Truck, wake_width }

fn Car.drive_to_place(edit self, road: Road, place: Int) {
  while @traveled() < place and @speed > 0 { @drive(road) }
}

test "the driver holds the speed on an empty road" {
  (who, speed, traveled) = each((Choice.dawdler, 70, 38), (:steady, 90, 50), (:leadfoot, 120, 66))
  var car = Car.new(who)
  for _ in 0..100 { car.drive(Road {}) }
  expect car.speed == speed and car.traveled() == traveled
}

test "the driver waits for the player to read a sign, and has obeyed it before it's gone" {
  zones = [Zone.open_road, :village, :bends, :highway, :trucks]
  (who, speeds) = each(
    (Choice.dawdler, [70, 45, 55, 85, 70]),
    (:steady, [90, 50, 70, 110, 90]),
    (:leadfoot, [120, 65, 90, 140, 120]),
  )

  (from, to) = (each(0..5), each(0..5))
  road = Road {
    signs: [Sign { place: 100, zone: zones[from] }, Sign { place: 300, zone: zones[to] }],
  }

  var car = Car.new(who)
  car.drive_to_place(road, 300 - 55)
  expect car.speed == speeds[from]
  car.drive_to_place(road, 300)
  expect car.speed == speeds[to]
}

test "Leadfoot changes speed twice as fast as the others" {
  (who, speed) = each((Choice.dawdler, 70 - 10), (:steady, 90 - 10), (:leadfoot, 120 - 20))
  var car = Car.new(who)
  for _ in 0..20 {
    car.drive(Road { signs: [Sign { place: 50, zone: :village }] })
  }

  expect car.speed == speed
}

test "the car stops with the sign for home in view" {
  road = Road { signs: [Sign { place: 100, zone: :village }, Sign { place: 300, zone: :home }] }
  var car = Car.new(each(Choice.all))
  car.drive_to_place(road, 300)
  expect car.speed == 0 and 300 - 54 < car.traveled() < 300
}

test "the driver slows behind a truck, overtakes it and goes back to the speed for the sign" {
  road = Road {
    signs: [Sign { place: 100, zone: :trucks }],
    trucks: [Truck { place: 300, wake: [0; wake_width] }],
  }

  (who, usual, behind, overtaking) =
    each((Choice.dawdler, 70, 55, 85), (:steady, 90, 65, 105), (:leadfoot, 120, 70, 135))

  var car = Car.new(who)
  for (tail_column, speed) in [(65, usual), (43, behind), (5, overtaking), (-17, usual)] {
    car.drive_to_place(road, 300 - 2 * tail_column)
    expect car.speed == speed
  }
}

test "a sign comes before a truck, and signs needn't be listed in order" {
  road = Road {
    signs: [Sign { place: 400, zone: :highway }, Sign { place: 100, zone: :village }],
    trucks: [Truck { place: 150, wake: [0; wake_width] }],
  }

  var car = Car.new(:steady)
  for (place, speed) in [(100, 50), (400, 110)] {
    car.drive_to_place(road, place)
    expect car.speed == speed
  }
}

test "in a relay, the wheel changes hands at the sign after each of the first two villages" {
  zones = [Zone.village, :highway, :bends, :village, :highway, :village, :open_road]
  signs = List.filled_by(zones.size, i => Sign { place: 200 * (i + 1), zone: zones[i] })
  road = Road { signs: each(signs, signs.reversed()) }

  // Who obeys each sign, and by how much the speed has changed 20 ticks after they react.
  turns: List<(Driver, Int)> = [
    (:dawdler, -10),
    (:steady, 20),
    (:steady, -10),
    (:steady, -10),
    (:leadfoot, 20),
    (:leadfoot, -20),
    (:leadfoot, 20),
  ]

  var car = Car.new(:relay), last = Driver.dawdler
  for i, (who, change) in turns {
    car.drive_to_place(road, signs[i].place - 55)
    while car.steps + car.speed < (signs[i].place - 54) * steps_per_column { car.drive(road) }
    expect car.driver == last

    speed = car.speed
    for _ in 0..20 {
      car.drive(road)
      expect car.driver == who
    }

    expect car.speed == speed + change
    last = who
  }
}

test "a driver who has taken over slows for a truck at the usual rate" {
  road = Road {
    signs: [Sign { place: 100, zone: :village }, Sign { place: 220, zone: :trucks }],
    trucks: [Truck { place: 360, wake: [0; wake_width] }],
  }

  var car = Car.new(:relay)
  car.drive_to_place(road, 360 - 2 * 64)
  speed = car.speed
  for _ in 0..20 { car.drive(road) }
  expect car.driver is :steady and car.speed == speed - 10
}
