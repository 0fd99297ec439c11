import ./road { Sign, Zone }

fn Car.drive_to(edit self, road: Road, place: Int) {
  while @traveled() < place and @speed > 0 { @drive(road) }
}

test "the driver holds the speed on an empty road" {
  var car = Car.new()
  for _ in 0..100 { car.drive(Road { signs: [] }) }
  expect car.speed == 90 and car.traveled() == 50
}

test "the driver waits for the player to read a sign, and has obeyed it before it's gone" {
  zones = [Zone.fields, :village, :woods, :highway]
  (from, to) = (each(zones), each(zones))
  road = Road { signs: [Sign { place: 100, zone: from }, Sign { place: 300, zone: to }] }
  var car = Car.new()
  car.drive_to(road, 300 - 57)
  expect car.speed == from.limit
  car.drive_to(road, 300)
  expect car.speed == to.limit
}

test "the car stops with the sign for home in view" {
  road = Road { signs: [Sign { place: 100, zone: :village }, Sign { place: 300, zone: :home }] }
  var car = Car.new()
  car.drive_to(road, 300)
  expect car.speed == 0 and 300 - 56 < car.traveled() < 300
}
