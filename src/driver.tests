// Chooses each driver, and reads the screen from the title to the results.
import ./app { Phase }
import ./player { Player, name_at_wheel, number_after, tally }
import ./trip { Trip }

test "a trip starts at its first driver's speed for the open road, with the level tilt" {
  (choice, name, gauges) = each(
    (Choice.dawdler, "Dawdler", [9, 98, 70]),
    (:steady, "Steady", [6, 108, 90]),
    (:leadfoot, "Leadfoot", [3, 96, 120]),
    (:relay, "Dawdler", [9, 98, 70]),
  )

  var player = Player(:title, choice: choice)
  for screen in [player.screen(), player.press(" ")] {
    expect name_at_wheel(screen) == name
    expect ["Tilt", "Lift", "Car"].map(word => number_after(screen.lines()[22], word)) == gauges
  }
}

fn expect_speeds(edit player: Player, speeds: [(Duration, Int)]) {
  for (time, speed) in speeds {
    player.drive_to_time(time)
    expect number_after(player.screen(), "Car") == speed
  }
}

// The counts are of the objects that were skimmed, close, too far and bumped.
fn expect_results(edit player: Player, time: Duration, score: Str, counts: [Int]) {
  player.drive_home()
  expect time - 500ms < 40ms * player.game.trip.car.ticks < time + 500ms
  results = player.screen()
  expect results.contains("You scored {score} on road")
  titles = [
    "Skimmed, with no row clear",
    "Close, with 1 to 3 rows clear",
    "Too far above",
    "Bumped",
  ]
  for i, title in titles { expect tally(results, title) == counts[i] }
}

test "Dawdler on road 1" {
  var player = Player(:driving, choice: :dawdler)
  expect_speeds(edit player, [(22s, 55), (29s, 85), (58s, 45)])
  lines = player.screen().lines().map(line => copy line)
  expect lines[16].contains("VILLAGE") and lines[17].trim() == "50"
  expect_results(edit player, 201_500ms, "605 of 7,500", [4, 7, 21, 43])
}

test "Leadfoot on road 1" {
  var player = Player(:driving, choice: :leadfoot)
  expect_speeds(edit player, [(14s, 70), (18s, 135), (20_600ms, 120), (65s, 140), (79s, 65)])
  expect_results(edit player, 128s, "525 of 7,500", [4, 3, 9, 59])
}

test "a relay on road 6" {
  var player = Player(:driving, seed: 6, choice: :relay)
  for (time, name, speed) in [
    (74s, "Dawdler", 45),
    (78s, "Steady", 110),
    (124s, "Steady", 50),
    (130s, "Leadfoot", 120),
  ] {
    expect_speeds(edit player, [(time, speed)])
    expect name_at_wheel(player.screen()) == name and player.screen().contains("Tilt 9°")
  }

  player.drive_home()
  expect player.screen().contains("You scored 495 of 7,800")
    and name_at_wheel(player.screen()) == "Leadfoot"
}

test "a trip counts toward the best for its own choice, once it's finished" {
  (seed, choice, name, score) = each(
    (1, Choice.dawdler, "Dawdler", 605),
    (1, Choice.steady, "Steady", 885),
    (1, Choice.leadfoot, "Leadfoot", 525),
    (6, Choice.relay, "Relay", 495),
  )

  var player = Player(:driving, seed: seed, choice: choice)
  player.drive_to_time(100s)
  expect player.game.trip.card.total() > 0 and player.game.best_score(choice) == 0

  player.drive_home()
  expect player.screen().contains("Your best with {name} is {score}.")
  for other in Choice.all { expect other == choice or player.game.best_score(other) == 0 }
}

fn next_driver_line(name: Str) -> Text { "Next driver: {name} (D changes it)" }

test "D goes round the choices on the title, and does nothing on the way" {
  var player = Player(:title)
  expect player.screen().contains(next_driver_line("Steady"))
  key = each("d", "D")
  for (choice, name, speed) in [
    ("Leadfoot", "Leadfoot", 120),
    ("Relay", "Dawdler", 70),
    ("Dawdler", "Dawdler", 70),
    ("Steady", "Steady", 90),
  ] {
    title = player.press(key)
    expect title.contains("HAND OUT THE WINDOW") and title.contains(next_driver_line(choice))
    expect name_at_wheel(title) == name and number_after(title, "Car") == speed
  }

  _ = player.press(" ")
  player.drive_to_time(5s)
  for keys in ["", "p"] {
    before = player.press(keys)
    expect player.press(key) == before
  }

  _ = player.press("p")
  player.drive_home()
  results = player.screen()
  expect results.contains("You scored 885 of 7,500")
    and results.contains(next_driver_line("Steady"))
}

test "the next trip uses the choice, however it's started" {
  (phase, start) =
    each((Phase.title, " "), (:title, "\r"), (:title, "p"), (:arrived, "\r"), (:arrived, "r"))
  (keys, choice) = each(("d", Choice.leadfoot), ("dd", Choice.relay), ("ddd", Choice.dawdler))
  var player = Player(phase)
  _ = player.press(keys + start)
  expect player.game.phase is :driving and player.game.trip == Trip.new(player.game.seed, choice)
}

test "at home D changes only its own line, and each choice keeps its own best" {
  var player = Player(:arrived)
  for (best, choice, next) in [
    (885, "Steady", "Leadfoot"),
    (525, "Leadfoot", "Relay"),
    (410, "Relay", "Dawdler"),
    (605, "Dawdler", "Steady"),
  ] {
    results = player.screen()
    expect results.contains("You scored {best} of")
      and results.contains("Your best with {choice} is {best}.")
    expect results.contains(next_driver_line(choice)) and results.lines()[16].contains("HOME")

    after = player.press("d")
    expect after.contains(next_driver_line(next)) and after.lines().size == results.lines().size
    for row, line in results.lines() {
      expect line.contains("Next driver") or after.lines()[row] == line
    }

    // Steady's second trip is spent diving, so it scores nothing.
    _ = player.press(if next == "Steady" { "rsssss" } else { "r" })
    player.drive_home()
  }

  expect player.screen().contains("You scored 0 of")
    and player.screen().contains("Your best with Steady is 885.")
}
