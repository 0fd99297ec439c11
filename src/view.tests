// A Session runs the view with no terminal.

const up = "\x1b[A"
const down = "\x1b[B"

// Returns the text on the screen after these keys are typed.
fn screen_after(keys: Str) -> Text {
  var trip = Trip.new(1), session = ui.Session.new((80, 24))
  session.send_keys(keys)
  frame = session.render((edit provider) => with ui.View = edit provider { show(edit trip) })
  frame.text()
}

test "the keys tilt and flatten the wrist" {
  expect screen_after("").contains("Tilt 6°")
  expect screen_after(each(up, "w", "W")).contains("Tilt 9°")
  expect screen_after(each(down, "s", "S")).contains("Tilt 3°")
  expect screen_after("www ").contains("Tilt 0°")
}

test "the gauges show the lift and the stall" {
  expect screen_after("").contains("---|-█-------xxx      Lift 108%      Air 90 km/h")
  expect not screen_after("wwwwwww").contains("STALLED")
  stalled = screen_after("wwwwwwwwsss")
  expect stalled.contains("STALLED") and stalled.contains("---|xxxxxx█xxxxx      Lift 0%")
}

test "a sign and its hint come into view before the driver slows" {
  var trip = Trip.new(1), session = ui.Session.new((80, 24))
  village = trip.road.signs.first_where(sign => sign.zone is :village) else panic("no village")
  while village.column(trip.car.traveled()) > 60 { trip.tick() }
  frame = session.render((edit provider) => with ui.View = edit provider { show(edit trip) })
  expect frame.text().contains("VILLAGE") and frame.text().contains("Village: weak air")
  expect trip.car.speed >= 70
}

test "points show beside their object and in the score" {
  var trip = Trip.new(1), session = ui.Session.new((80, 24))
  while trip.card.total() == 0 { trip.tick() }
  frame = session.render((edit provider) => with ui.View = edit provider { show(edit trip) })
  expect frame.text().contains("Score {trip.card.total()} ")
  expect frame.text().contains(" +{trip.card.total()}")
}
