import ./player { Player, number_after }

// The marks of a wake that can be seen in the wrist's column.
fn marks_at_wrist(screen: Str) -> Set<Char> {
  column = screen.lines()[1..21].filter_map(line => line.char_list().get(14))
  Set.of(column.filter(char => char is '≈' | '·'))
}

test "in a wake, ≈ is a blast and · is a lull, and the gauges show the air that's felt" {
  set_time_limit(120s)
  var player = Player(seed: each(1, 2)), blasts = 0, lulls = 0
  _ = player.press(each(" ", " wwww", " sss"))
  while player.game.phase is :driving {
    player.drive_a_column()
    trip = copy player.game.trip
    if trip.road.trucks.all(truck => not (0 < truck.column(trip.car.traveled()) < 50)) { continue }

    screen = player.screen()
    (air, speed) = (number_after(screen, "Air"), number_after(screen, "Car"))
    expect air == trip.airspeed() and speed == trip.car.speed
    expect number_after(screen, "Lift") == number_after(screen, "Tilt") / 3 * air * air / 150

    expected: List<Char> = if air > speed { ['≈'] } else if air < speed { ['·'] } else { [] }
    expect marks_at_wrist(screen).keys() == expected
    if air > speed { blasts += 1 }
    if air < speed { lulls += 1 }

    // A truck is explained for as long as its wake is still to be got through.
    expect screen.contains("a blast (≈) throws you up and a lull (·) drops you")
      == trip.road.trucks.any(truck => 14 < truck.column(trip.car.traveled()) < 50)
  }

  // There are three wakes of 28 columns, and a truck moves at half the pace of the scenery.
  expect blasts + lulls == 3 * 28 * 2 and blasts > 50 and lulls > 50
}
