import ./driver { Choice }
import ./hand { Tilt }

fn hand_alone(flier: Hand) -> List<Text> {
  var scene = Picture.new(wrist_column + hand_width, scene_rows, grass)
  paint_hand(edit scene, flier)
  scene.lines().filter(line => not line.is_blank()).map(line => copy line[wrist_column..])
}

fn tilted(tilt: Tilt) -> Hand {
  var flier = Hand.new(90)
  flier.set_tilt(tilt)
  flier
}

test "the hand is drawn at its tilt" {
  expect hand_alone(tilted(0)) == ["  ▄▄█▀    ", "██████████"]
  expect hand_alone(tilted(-3)) == ["  ▄ ▄▄    ", "█████▄▄   ", "   ▀▀▀▀███"]
}

test "each notch of tilt moves the fingers, and never the wrist" {
  tilt = each(-3..12)
  expect hand_alone(tilted(tilt)) != hand_alone(tilted(tilt + 1))
  expect tilted(tilt).underside(0) == Hand.new(90).underside(0)
}

// This reads the painted window, so it also checks that the painter and the driver agree on where
// things are. A truck is known by its wheels, which are alone in the bottom row.
fn shows_sign_or_truck(trip: Trip) -> Bool {
  lines = paint(trip, 80).lines()
  Zone.all.any(zone => lines[sky_rows].contains(zone.title)) or lines[scene_rows - 1].contains("▀")
}

test "Steady's speed changes only after a sign or a truck has been in the window for a second" {
  set_time_limit(120s)
  var trip = Trip.new(each(1..=8), :steady), ticks_in_view = 0, changes = 0
  while not trip.is_over() {
    speed_before = trip.car.speed
    trip.tick()
    if trip.car.ticks % 2 != 0 {
      expect trip.car.speed == speed_before
      continue
    }

    ticks_in_view = if shows_sign_or_truck(trip) { ticks_in_view + 2 } else { 0 }
    if trip.car.speed != speed_before {
      expect ticks_in_view >= 25
      changes += 1
    }
  }

  expect changes > 400
}

test "whoever drives, the speed changes only while a sign or a truck is in the window" {
  var trip = Trip.new(each(1, 6), each(Choice.all)), changes = 0
  while not trip.is_over() {
    speed_before = trip.car.speed
    trip.tick()
    if trip.car.speed == speed_before { continue }
    expect shows_sign_or_truck(trip)
    changes += 1
  }

  expect changes > 300
}

// Returns the rows of the sky that have something in them, for each of the hand's columns.
fn filled_rows(picture: Picture) -> List<List<Int>> {
  lines = picture.lines().map(line => line.char_list())
  List.filled_by(
    10,
    x => List.filled_by(scene_rows, row => row).filter(row => lines[row][14 + x] != ' '),
  )
}

// Paints the hand and the object apart, and counts the blank rows between them, as a player would.
fn blank_rows_between(flier: Hand, object: Object, traveled: Int) -> Int? {
  var hand_picture = Picture.new(24, scene_rows, grass)
  var object_picture = Picture.new(24, scene_rows, grass)
  paint_hand(edit hand_picture, flier)
  paint_object(edit object_picture, object, traveled)
  var counts = List<Int>()
  hand_rows = filled_rows(hand_picture)
  for x, object_rows in filled_rows(object_picture) {
    // Fingertips can be hidden above the window's frame.
    if object_rows.first() is some(top) { counts.push(top - (hand_rows[x].last() else -1) - 1) }
  }

  counts.min()
}

// Keeps the fewest blank rows that have been seen above each object, by its number.
fn count_blank_rows(edit fewest: Map<Int, Int>, trip: Trip) {
  for i, target in trip.card.targets {
    if not (0 < target.object.place - trip.car.traveled() + 10 < 40) { continue }
    rows = blank_rows_between(trip.hand, target.object, trip.car.traveled()) else continue
    fewest[i] = min(rows, fewest.get(i) else rows)
  }
}

// A wobbly flight, whose tilt is taken from `wobble` to stay near the middle of the sky.
fn expect_score_as_counted(seed: Int, wobble: [u8; 16]) {
  var trip = Trip.new(seed, :steady), fewest = Map<Int, Int>()
  while trip.car.traveled() < 400 {
    swing = Int(wobble[trip.car.ticks / 20 % 16]) % 4
    tilt = if trip.hand.underside(0) < 10 { 2 + swing } else { 2 - swing }
    while trip.hand.tilt != tilt {
      trip.steer(if trip.hand.tilt < tilt { :tilt_up } else { :tilt_down })
      count_blank_rows(edit fewest, trip)
    }

    trip.tick()
    count_blank_rows(edit fewest, trip)
  }

  var total = 0, passed = 0
  for i, target in trip.card.targets {
    if target.object.place + target.object.kind.width() > 400 + 14 { continue }
    rows = fewest.get(i) else panic("the hand was never seen over it")
    total += [100, 50, 25, 10].get(rows) else 0
    passed += 1
    expect target.mark is :scored(scored) and min(scored, 4) == min(rows, 4)
  }

  expect trip.card.total() == total and passed > 10
}

test "the score is what a player would count on the screen" (seed: Int, wobble: [u8; 16]) {
  set_time_limit(120s)
  expect_score_as_counted(seed, wobble)
}

test "the closest pass counts even if only a key shows it" {
  expect_score_as_counted(54, [0, 0, 0, 1, 0, 0, 0, 0, 0, 234, 0, 0, 0, 0, 0, 0])
}

test "the hand stays in the window at the top and the bottom of its range" {
  var flier = tilted(each(-3, 9))
  for _ in 0..200 { flier = flier.flown(110) }
  wrist_row = if flier.tilt < 0 { sky_rows - 1 } else { sky_rows - 1 - 12 }
  flier.set_tilt(each(-3..=12))

  var scene = Picture.new(24, scene_rows, grass)
  paint_hand(edit scene, flier)
  rows = filled_rows(scene)
  expect rows[0] == [wrist_row]

  // Only raised fingers can go behind the top of the window, and none go below the verge's first
  // row.
  expect rows[..6].all(filled => not filled.is_empty())
  expect rows.all(filled => filled.all(row => row <= sky_rows))
}

test "a truck is painted where the driver sees it, with its wake just behind" {
  var trip = Trip.new(1, :steady)
  (truck, tail) = (copy trip.road.trucks[0], each(-16, 30, 72))
  while truck.column(trip.car.traveled()) > tail { trip.tick() }
  lines = paint(trip, 80).lines().map(line => line.char_list())
  for column in 0..80 {
    expect (lines[scene_rows - 2][column] is '▀' | '▄' | '█') == (tail <= column < tail + 24)
    expect lines.any(line => line[column] is '≈' | '·') == (tail - 28 <= column < tail)
  }
}
