import ./hand { Tilt }

fn hand_alone(flier: Hand) -> List<Text> {
  var scene = Picture.new(wrist_column + hand_width, scene_rows, grass)
  paint_hand(edit scene, flier)
  scene.lines().filter(line => not line.is_blank()).map(line => copy line[wrist_column..])
}

fn tilted(tilt: Tilt) -> Hand {
  var flier = Hand.new()
  flier.set_tilt(tilt)
  flier
}

test "the hand is drawn at its tilt" {
  expect hand_alone(tilted(0)) == ["  ▄▄█▀    ", "██████████"]
  expect hand_alone(tilted(-3)) == ["  ▄ ▄▄    ", "█████▄▄   ", "   ▀▀▀▀███"]
}

test "each notch of tilt moves the fingers, and never the wrist" {
  tilt = each(-3..12)
  expect hand_alone(tilted(tilt)) != hand_alone(tilted(tilt + 1))
  expect tilted(tilt).underside(0) == Hand.new().underside(0)
}

// This reads the painted window, so it also checks that the painter and the driver agree on where
// things are. A truck is known by its wheels, which are alone in the bottom row.
test "the speed changes only after a sign or a truck has been in the window for a second" {
  set_time_limit(120s)
  var trip = Trip.new(each(1..=8)), ticks_in_view = 0, changes = 0
  while not trip.is_over() {
    speed_before = trip.car.speed
    trip.tick()
    if trip.car.ticks % 2 != 0 {
      expect trip.car.speed == speed_before
      continue
    }

    lines = paint(trip, 80).lines()
    is_in_view = Zone.all.any(zone => lines[sky_rows].contains(zone.title))
      or lines[scene_rows - 1].contains("▀")
    ticks_in_view = if is_in_view { ticks_in_view + 2 } else { 0 }
    if trip.car.speed != speed_before {
      expect ticks_in_view >= 25
      changes += 1
    }
  }

  expect changes > 400
}
