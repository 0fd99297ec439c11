fn tilted(tilt: Tilt) -> Hand {
  var hand = Hand.new(90)
  hand.set_tilt(tilt)
  hand
}

fn after_ticks(start: Hand, airspeed: Airspeed, ticks: Int) -> Hand {
  var hand = start
  for _ in 0..ticks { hand = hand.flown(airspeed) }
  hand
}

test "twice the airspeed gives four times the lift" {
  expect tilted(3).lift(50) == 7_500 and tilted(3).lift(100) == 30_000
  expect tilted(3).lift(0) == 0 and tilted(-1).lift(100) == -10_000
}

test "the tilt that holds level in a village climbs on the open road" {
  start = tilted(6)
  expect after_ticks(start, 50, 100).height == start.height
  expect after_ticks(start, 90, 100).height == max_height
  expect after_ticks(tilted(2), 50, 100).height == 0
}

test "a stall lasts all the way back down to flat" {
  var hand = tilted(9)
  expect not hand.is_stalled
  hand.steer(:tilt_up)
  while hand.tilt > 0 {
    expect hand.is_stalled and hand.lift(110) == 0
    hand.steer(:tilt_down)
  }

  hand.steer(:tilt_up)
  expect not hand.is_stalled and hand.lift(100) == 10_000
}

test "the wrist stops at both ends" {
  var hand = Hand.new(90)
  for _ in 0..30 { hand.steer(:tilt_up) }
  expect hand.tilt == 12
  for _ in 0..30 { hand.steer(:tilt_down) }
  expect hand.tilt == -3
}

test "a hand that has rested on the sill takes off at once" {
  var hand = after_ticks(tilted(-3), 110, 200)
  hand.set_tilt(3)
  expect hand.height == 0 and hand.flown(90).height > 0
}

test "a hand with no lift settles into a fall of 4 rows a second" {
  falling = after_ticks(after_ticks(tilted(9), 110, 50), 0, 40)
  rows = F64(falling.height - after_ticks(falling, 0, 25).height) / F64(steps_per_row)
  expect 3.98 < rows <= 4.0
}

test level_tilt {
  0   => 9  // Nothing helps, but it doesn't stall.
  30  => 9
  45  => 7
  50  => 6
  65  => 4
  90  => 2
  110 => 1
  140 => 1
  200 => 0
}

test "a new hand has the tilt whose lift is nearest to its weight, short of a stall" {
  airspeed = each(0..=200)
  level = Hand.new(airspeed)
  expect not level.is_stalled
  for tilt in -3..=9 {
    var other = copy level
    other.set_tilt(tilt)
    expect (level.lift(airspeed) - weight).abs() <= (other.lift(airspeed) - weight).abs()
  }
}
