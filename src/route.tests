import ./car { Car }
import ./driver { Choice, speed_for }

// All that the driver goes by: the signs, and where the trucks are.
data Layout { signs: List<Sign>, truck_places: List<Int> }

fn layout_of(road: Road) -> Layout {
  Layout { signs: road.signs, truck_places: road.trucks.map(truck => truck.place) }
}

// The three kinds of countryside come in 6 orders, and each comes before or after its truck.
const layout_count = 6 * 2 * 2 * 2

fn find_road_of_each_layout() -> List<Road> {
  var roads = List<Road>()
  for seed in 0..1_000 {
    if roads.size == layout_count { break }
    planned = plan(seed)
    if roads.all(known => layout_of(known) != layout_of(planned.road)) { roads.push(planned.road) }
  }

  roads
}

test "there are only 48 layouts, so the tests can drive them all" (seed: Int) {
  roads = find_road_of_each_layout()
  expect roads.size == 48
  expect roads.any(known => layout_of(known) == layout_of(plan(seed).road))
}

test "on every layout the driver gives warning, obeys the signs, keeps air in the wakes and gets home" {
  (choice, longest) =
    each((Choice.dawdler, 4m), (Choice.steady, 3m), (Choice.leadfoot, 3m), (Choice.relay, 4m))
  for road in find_road_of_each_layout() {
    var driven = Car.new(choice), ticks_in_view = 0, obeyed = Set<Int>()
    while driven.speed > 0 {
      speed_before = driven.speed
      driven.drive(road)
      traveled = driven.traveled()
      expect 40ms * driven.ticks < longest

      // The whole of a sign shows from column 69. Leadfoot reacts less than a second after that,
      // and gives a second's warning from when the sign begins to show.
      shows_from = if driven.driver is :leadfoot { 79 } else { 69 }
      is_in_view = road.signs.any(sign => 0 <= sign.column(traveled) <= shows_from)
        or road.trucks.any(truck => -16 <= truck.column(traveled) <= 79)
      ticks_in_view = if is_in_view { ticks_in_view + 1 } else { 0 }
      expect driven.speed == speed_before or ticks_in_view >= 25

      for sign in road.signs {
        if sign.column(traveled) != 0 { continue }
        expect driven.speed == speed_for(driven.driver, sign.zone)
        obeyed.add(sign.place)
      }

      // A lull takes off at most 30 km/h, so the airspeed is never out of range.
      expect road.gust(traveled) == 0 or driven.speed >= driven.driver.behind_truck
    }

    home = road.signs.last() else panic("no signs")
    expect home.zone is :home and obeyed.size == road.signs.size - 1

    // The hand has passed the end of the skyline, and the sign is still there to be read.
    expect driven.traveled() + 14 >= home.place - run_out and home.column(driven.traveled()) > 0
  }
}
