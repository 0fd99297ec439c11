import ./car { Car }
import ./driver { Choice, speed_for }
import ./layouts { find_seed_of_each_layout, layout_of }

test "there are only 48 layouts, so the tests can drive them all" (seed: Int) {
  seeds = find_seed_of_each_layout()
  expect seeds.size == 48
  expect seeds.map(known => layout_of(known)).has(layout_of(seed))
}

test "on every layout the driver gives warning, obeys the signs, keeps air in the wakes and gets home" {
  (choice, longest) =
    each((Choice.dawdler, 4m), (Choice.steady, 3m), (Choice.leadfoot, 3m), (Choice.relay, 4m))
  for road in find_seed_of_each_layout().map(seed => plan(seed).road) {
    var driven = Car.new(choice), ticks_in_view = 0, obeyed = Set<Int>()
    while driven.speed > 0 {
      speed_before = driven.speed
      driven.drive(road)
      traveled = driven.traveled()
      expect 40ms * driven.ticks < longest

      // The whole of a sign shows from column 69. Leadfoot reacts less than a second after that,
      // and gives a second's warning from when the sign begins to show.
      shows_from = if driven.driver is :leadfoot { 79 } else { 69 }
      is_in_view = road.signs.any(sign => 0 <= sign.column(traveled) <= shows_from)
        or road.trucks.any(truck => -16 <= truck.column(traveled) <= 79)
      ticks_in_view = if is_in_view { ticks_in_view + 1 } else { 0 }
      expect driven.speed == speed_before or ticks_in_view >= 25

      for sign in road.signs {
        if sign.column(traveled) != 0 { continue }
        expect driven.speed == speed_for(driven.driver, sign.zone)
        obeyed.add(sign.place)
      }

      // A lull takes off at most 30 km/h, so the airspeed is never out of range.
      expect road.gust(traveled) == 0 or driven.speed >= driven.driver.behind_truck
    }

    home = road.signs.last() else panic("no signs")
    expect home.zone is :home and obeyed.size == road.signs.size - 1

    // The hand has passed the end of the skyline, and the sign is still there to be read.
    expect driven.traveled() + 14 >= home.place - run_out and home.column(driven.traveled()) > 0
  }
}
