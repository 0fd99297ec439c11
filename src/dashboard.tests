import ./driver { Choice }
import ./hand { Airspeed }
import ./layouts { find_seed_of_each_layout }
import ./player { Player, advice_line, name_at_wheel, number_after }

// The marks of a wake that can be seen in the wrist's column.
fn marks_at_wrist(screen: Str) -> Set<Char> {
  column = screen.lines()[1..21].filter_map(line => line.char_list().get(14))
  Set.of(column.filter(char => char is '≈' | '·'))
}

test "in a wake, ≈ is a blast and · is a lull, and the gauges show the air that's felt" {
  set_time_limit(120s)
  var player = Player(:driving, seed: each(1, 2), keys: each("", "wwww", "sss"))
  var blasts = 0, lulls = 0
  while player.game.phase is :driving {
    player.drive_to_place(player.game.trip.car.traveled() + 1)
    trip = copy player.game.trip
    if trip.road.trucks.all(truck => not (0 < truck.column(trip.car.traveled()) < 80)) { continue }

    screen = player.screen()
    (air, speed) = (number_after(screen, "Air"), number_after(screen, "Car"))
    expect air == trip.airspeed() and speed == trip.car.speed
    expect number_after(screen, "Lift") == number_after(screen, "Tilt") / 3 * air * air / 150

    expected: List<Char> = if air > speed { ['≈'] } else if air < speed { ['·'] } else { [] }
    expect marks_at_wrist(screen).keys() == expected
    if air > speed { blasts += 1 }
    if air < speed { lulls += 1 }

    // A truck is explained from when its warning sign leaves until the hand is through its wake.
    expect screen.contains("a blast (≈) throws you up and a lull (·) drops you")
      == trip.road.trucks.any(truck => 14 < truck.column(trip.car.traveled()) < 65)
  }

  // There are three wakes of 28 columns, and a truck moves at half the pace of the scenery.
  expect blasts + lulls == 3 * 28 * 2 and blasts > 50 and lulls > 50
}

// Returns the two lines of the sign whose left edge is at this column of the screen.
fn read_sign(screen: Str, column: Int) -> List<Text> {
  screen.lines()[16..18].map(line => {
    copy line.pad_end(80).char_list()[column..column + 11].map(char => "{char}").join("").trim()
  })
}

test "each sign shows the speed that Steady goes on to do, and has its advice" {
  var player = Player(:driving, seed: each(1..=4)), seen = Set<Zone>()
  for sign in copy player.game.trip.road.signs {
    (title, number, advice) = match sign.zone {
      :open_road =>
        ("OPEN ROAD", "90", "Open road: Steady will do 90 km/h, where 6° gives 108% lift.")
      :village => (
        "VILLAGE",
        "50",
        "Village: Steady will do 50 km/h, where 18° gives 100% lift. Climb early.",
      )
      :bends => ("BENDS", "70", "Bends: Steady will do 70 km/h, where 9° gives 98% lift.")
      :highway => ("HIGHWAY", "110", "Highway: Steady will do 110 km/h, where 3° gives 80% lift.")
      :trucks => ("TRUCKS", "90", "Trucks ahead: Steady will do 90 km/h, where 6° gives 108% lift.")
      :home => ("HOME", "STOP", "Home: the air is about to run out.")
    }

    player.drive_to_place(sign.place - 80)
    expect not player.screen().contains(advice)
    speed_before = number_after(player.screen(), "Car")

    // It can be read from when it's all in the window, and the driver doesn't react at once.
    for column in reverse 55..=69 {
      player.drive_to_place(sign.place - column)
      screen = player.screen()
      expect read_sign(screen, column) == [title, number] and screen.contains(advice)
      expect number_after(screen, "Car") == speed_before
    }

    player.drive_to_place(sign.place)
    expect number_after(player.screen(), "Car") == (number.to_int() else 0)
    seen.add(sign.zone)
  }

  expect seen.size == Zone.all.size
}

test "the advice at a sign, on the whole screen" {
  (seed, choice, time, advice) = each(
    (
      1,
      Choice.steady,
      43s,
      "Village: Steady will do 50 km/h, where 18° gives 100% lift. Climb early.",
    ),
    (
      1,
      Choice.dawdler,
      58s,
      "Village: Dawdler will do 45 km/h, where 21° gives 94% lift. Climb early.",
    ),
    (1, Choice.leadfoot, 65s, "Highway: Leadfoot will do 140 km/h, where 3° gives 130% lift."),
    (
      1,
      Choice.leadfoot,
      79s,
      "Village: Leadfoot will do 65 km/h, where 12° gives 112% lift. Climb early.",
    ),
    (6, Choice.relay, 74s, "Highway: Steady will do 110 km/h, where 3° gives 80% lift."),
    (6, Choice.relay, 124s, "Trucks ahead: Leadfoot will do 120 km/h, where 3° gives 96% lift."),
  )

  var player = Player(:driving, seed: seed, choice: choice)
  player.drive_to_time(time)
  expect advice_line(player.screen()) == advice
}

test "a stall's advice comes before a sign's" {
  var player = Player(:driving, choice: :dawdler)
  player.drive_to_time(58s)
  steep = player.press("wwwwww")
  expect steep.contains("Tilt 27°") and steep.contains("Lift 121%")
  stalled = player.press("w")
  expect stalled.contains("Lift 0%")
    and advice_line(stalled) == "STALLED! Flatten your hand with Space."
}

fn cheer_or(advice: Str, trip: Trip) -> Text {
  if trip.cheer() is some(skims) { "{skims} skims in a row!" } else { copy advice }
}

// What's expected is read from the advice itself, and not from the drivers' table.
test "on every layout and with every choice, a sign's advice comes a second early, and comes true" {
  set_time_limit(120s)
  choice = each(Choice.all)
  for seed in find_seed_of_each_layout() {
    var player = Player(:driving, seed: seed, choice: choice)
    for sign in copy player.game.trip.road.signs {
      player.drive_to_place(sign.place - 79)
      message = player.game.trip.road_advice() else panic("it has no advice")
      (advice, speed_before) = (words_for(message, :driving), player.game.trip.car.speed)
      expect advice_line(player.dashboard()) == cheer_or(advice, player.game.trip)
      for _ in 0..25 {
        player.game.tick()
        expect player.game.trip.car.speed == speed_before
          and player.game.trip.road_advice() == message
      }

      expect player.game.phase is :driving
      if sign.zone is :home { continue }
      expect advice.ends_with(
        if sign.zone is :village { "% lift. Climb early." } else { "% lift." }
      )
      player.game.steer(:flatten)
      for _ in 0..number_after(advice, "where") / 3 { player.game.steer(:tilt_up) }

      // It's true from before the sign starts to leave the window until the last of it does.
      for column in [0, -10] {
        player.drive_to_place(sign.place - column)
        (screen, trip) = (player.dashboard(), player.game.trip)
        expect trip.road_advice() == message and advice_line(screen) == cheer_or(advice, trip)
        expect advice.contains(
          ": {name_at_wheel(screen)} will do {number_after(screen, "Car")} km/h, "
        )
        expect advice.contains(
          "where {number_after(screen, "Tilt")}° gives {number_after(screen, "Lift")}% lift."
        )
      }
    }
  }
}

// How far the hand rises in two seconds at this speed, in rows.
fn rise(speed: Airspeed, degrees: Int) -> F64 {
  var flier = Hand.new(90)
  flier.set_tilt(degrees / 3)
  for _ in 0..50 { flier = flier.flown(speed) }
  F64(flier.height - Hand.new(90).height) / F64(hand.steps_per_row)
}

test "the tilt that a sign's advice gives holds you level better than any other" {
  (who, zone) = (each(Driver.all), each(Zone.open_road, :village, :bends, :highway, :trucks))
  advice = sign_advice(zone, who)
  (speed, degrees) = (number_after(advice, "do"), number_after(advice, "where"))
  if who is :steady and zone is not :highway { expect rise(speed, degrees).abs() < 0.75 }
  for other in -9..=36 by 3 {
    expect other == degrees or rise(speed, other).abs() > rise(speed, degrees).abs()
  }
}

test "at 110 km/h 3° sinks gently, and 6° soars" {
  expect -2.0 < rise(110, 3) < -1.0 and rise(110, 6) > 4.0
}

// Expects the top line to have just these words, and then Steady, before the bar for the way home.
fn expect_top_line(edit player: Player, words: Str) {
  expect player.screen().lines()[0].cut_text("●").0.replace("━", "").words().list().join(" ")
    == "{words} Steady"
}

test "the top line keeps the last object's result until the next is scored" {
  var player = Player(:driving)
  for (time, words) in [
    (3s, "Score 0"),
    (5s, "Score 100 Last: +100"),
    (6500ms, "Score 110 Last: +10"),
    (8s, "Score 160 Last: +50"),
    (10s, "Score 160 Last: far"),
  ] {
    player.drive_to_time(time)
    expect_top_line(edit player, words)
  }
}

test "a bump reaches the top line only once the wrist has passed the object" {
  var player = Player(:driving)
  player.drive_to_time(35_400ms)
  expect player.game.trip.card.targets[17].mark is :passing(rows) and rows < 0
  expect player.screen().contains(" bump ")
  while player.game.trip.card.passed_count() == 17 {
    expect_top_line(edit player, "Score 425 Last: +100")
    player.wait(1)
  }

  expect_top_line(edit player, "Score 425 Last: bump")
}

test "the last result stays through a pause and at home, and a new trip has none" {
  var player = Player(:title)
  expect_top_line(edit player, "Score 0")
  _ = player.press(" ")
  player.press_at(5s, "p")
  player.wait(50)
  expect_top_line(edit player, "Score 100 Last: +100")

  _ = player.press("p")
  player.drive_home()
  expect_top_line(edit player, "Score 885 Last: bump")
  _ = player.press(each("r", "\r"))
  expect_top_line(edit player, "Score 0")
}

fn bottom_line(screen: Str) -> Text { copy screen.lines()[23].trim() }

// A second into road 1, with the hand at 30°.
fn stalled_player() -> Player {
  var player = Player(:driving)
  player.wait(25)
  expect player.press("wwwwwwww").contains("Tilt 30°")
  player
}

test "in a pause, a stalled hand is told to drive on first" {
  var player = stalled_player()
  expect advice_line(player.press("p"))
    == "STALLED! Drive on with P, then flatten your hand with Space."
  expect advice_line(player.press("p")) == "STALLED! Flatten your hand with Space."
  flattened = player.press(" ")
  expect flattened.contains("Tilt 0°") and not flattened.contains("STALLED")
}

test "at home, a stalled hand gets the same advice as any other" {
  var player = stalled_player()
  player.drive_home()
  expect player.game.trip.hand.is_stalled and not player.screen().contains("STALLED")
  expect advice_line(player.screen()) == "Home: the air is about to run out."
}

test "the bottom line has the keys for flying, except at home" {
  flying = "↑/W tilt up   ↓/S tilt down   Space flatten   P pause   Q quit"
  var player = Player(:title)
  for keys in ["", " ", "p", "p"] { expect bottom_line(player.press(keys)) == flying }
  player.drive_home()
  expect bottom_line(player.screen()) == "Enter new road   R same road   D driver   Q quit"
  expect bottom_line(player.press(each("r", "\r"))) == flying
}
