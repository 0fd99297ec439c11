import ./road { Truck, wake_width }

fn Car.drive_to(edit self, road: Road, place: Int) {
  while @traveled() < place and @speed > 0 { @drive(road) }
}

test "the driver holds the speed on an empty road" {
  var car = Car.new()
  for _ in 0..100 { car.drive(Road {}) }
  expect car.speed == 90 and car.traveled() == 50
}

test "the driver waits for the player to read a sign, and has obeyed it before it's gone" {
  zones = [Zone.fields, :village, :woods, :highway, :trucks]
  (from, to) = (each(zones), each(zones))
  road = Road { signs: [Sign { place: 100, zone: from }, Sign { place: 300, zone: to }] }
  var car = Car.new()
  car.drive_to(road, 300 - 55)
  expect car.speed == from.limit
  car.drive_to(road, 300)
  expect car.speed == to.limit
}

test "the car stops with the sign for home in view" {
  road = Road { signs: [Sign { place: 100, zone: :village }, Sign { place: 300, zone: :home }] }
  var car = Car.new()
  car.drive_to(road, 300)
  expect car.speed == 0 and 300 - 54 < car.traveled() < 300
}

test "the driver slows behind a truck, overtakes it and goes back to the limit" {
  road = Road {
    signs: [Sign { place: 100, zone: :trucks }],
    trucks: [Truck { place: 300, wake: [0; wake_width] }],
  }

  var car = Car.new()
  for (tail_column, speed) in [(65, 90), (43, 65), (5, 105), (-17, 90)] {
    car.drive_to(road, 300 - 2 * tail_column)
    expect car.speed == speed
  }
}

test "a sign comes before a truck, and signs needn't be listed in order" {
  road = Road {
    signs: [Sign { place: 400, zone: :highway }, Sign { place: 100, zone: :village }],
    trucks: [Truck { place: 150, wake: [0; wake_width] }],
  }

  var car = Car.new()
  for (place, speed) in [(100, 50), (400, 110)] {
    car.drive_to(road, place)
    expect car.speed == speed
  }
}
