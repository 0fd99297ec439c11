import ./driver { Choice }
import ./player { Key, Player }

const up = "\x1b[A"
const down = "\x1b[B"

test "the keys tilt and flatten the wrist" {
  var player = Player(:driving)
  expect player.screen().contains("Tilt 6°")
  expect player.screen().contains("↑/W tilt up   ↓/S tilt down   Space flatten   P pause   Q quit")
  (keys, degrees) = each((up, 9), ("w", 9), ("W", 9), (down, 3), ("s", 3), ("S", 3), ("www ", 0))
  expect player.press(keys).contains("Tilt {degrees}°")
}

test "the gauges show the lift and the stall" {
  var player = Player(:driving)
  expect player.screen().contains("---|-█-------xxx      Lift 108%      Air 90 km/h")
  expect not player.press("wwwwwww").contains("STALLED")
  stalled = player.press("wsss")
  expect stalled.contains("STALLED") and stalled.contains("---|xxxxxx█xxxxx      Lift 0%")
}

test "a touch shows at once, and the trip goes on" {
  var player = Player(:driving, keys: "sssss")
  while not (player.game.trip.card.targets[0].mark is :passing(rows) and rows < 0) {
    expect not player.screen().contains("bump")
    player.game.tick()
  }

  expect player.screen().contains("bump") and player.game.phase is :driving
}

test "fingers that dip into a silo between two ticks have touched it" {
  var player = Player(:driving)

  // The fingers are a row above the first silo, and the wrist hasn't reached it.
  player.drive_to_place(36)
  _ = player.press("sssss")
  _ = player.press("wwwww")
  player.drive_to_place(48)
  expect player.screen().contains("Score 0 ") and player.screen().contains(" bump")
}

test "nothing moves on the title or in a pause, not even the wrist" {
  var player = Player(:title)
  expect player.press("w").contains("HAND OUT THE WINDOW")
  player.wait(5)
  expect player.game.trip == App.new(1, :steady).trip

  _ = player.press(each(" ", "\r"))
  player.wait(5)
  expect player.press("pw").contains("PAUSED")
  player.wait(5)
  expect player.game.trip.car.ticks == 5 and player.game.trip.hand.tilt == 2

  expect not player.press("p").contains("PAUSED")
  player.wait(5)
  expect player.game.trip.car.ticks == 10
}

test "a capital P pauses, and Space, Enter or a capital P drives on with the same tilt" {
  var player = Player(:driving, keys: "w")
  expect player.press("P").contains("PAUSED")
  screen = player.press(each(" ", "\r", "P"))
  expect player.game.phase is :driving and not screen.contains("PAUSED")
  expect screen.contains("Tilt 9°")
}

test "the keys for home do nothing on the way, and those for flying do nothing at home" {
  var player = Player(:driving)
  player.drive_to_time(5s)
  on_the_way = player.screen()
  for key in ["r", "R", "\r"] { expect player.press(key) == on_the_way }

  player.drive_home()
  results = player.screen()
  expect results.contains("You scored 885 of 7,500")
  for key in ["p", "P", " ", "w", "W", "s", "S"] { expect player.press(key) == results }
}

test "at home, a capital R drives the same road again, and a capital Q quits" {
  var player = Player(:arrived)
  if each(false, true) {
    expect player.press("R").contains("Score 0 ")
    expect player.game.phase is :driving and player.game.trip == App.new(1, :steady).trip
  }

  expect not player.session.has_quit()
  _ = player.press("Q")
  expect player.session.has_quit()
}

test "the trip goes on 25 times a second, however often keys are pressed" {
  var player = Player(:driving)
  keys = each("", "w", "ws ", "x")
  for _ in 0..100 {
    player.session.advance(10ms)
    _ = player.press(keys)
  }

  expect player.game.trip.car.ticks == 25
}

test "shrinking the terminal pauses the trip until the player is ready" {
  var player = Player(:driving)
  player.resize(each((79, 24), (80, 23)))
  player.wait(5)
  expect player.press(" ").contains("at least 80 by 24")
  player.wait(5)
  player.resize((80, 24))
  player.wait(5)
  expect player.screen().contains("PAUSED") and player.game.trip.car.ticks == 0
}

test "a terminal that's too small only between two ticks pauses the trip too" {
  var player = Player(:driving)
  player.resize((79, 24))
  expect player.screen().contains("at least 80 by 24")
  player.resize((80, 24))
  expect player.screen().contains("PAUSED")
}

test "in a terminal that's too small, Enter and D leave the title or the results as they were" {
  var player = Player(each(Phase.title, :arrived))
  before = player.screen()
  player.resize((70, 24))
  _ = player.press(each("\r", "d"))
  player.wait(5)
  player.resize((80, 24))
  expect player.screen() == before
}

test "Q quits in a terminal that's too small" {
  var player = Player(:title, size: (70, 24))
  _ = player.press("q")
  expect player.session.has_quit()
}

test "any size of terminal can be drawn on" {
  (columns, rows) = (each(0, 1, 80, 81, 300), each(0, 1, 24, 25, 90))
  var player = Player(:title, size: (columns, rows))
  _ = player.press(" ")
  player.wait(2)
  expect player.screen().contains("Tilt 6°") == (columns >= 80 and rows >= 24)
}

test "home shows the results, and another trip keeps only the best score" {
  var player = Player(:arrived)
  total = player.game.trip.card.total()
  results = player.press(" w")
  expect total > 0 and results.contains("You scored {total.with_commas()} of")
  expect results.contains("on road 1.") and results.contains("wet sock")

  key = each("r", "\r")
  expect player.press(key).contains("Score 0 ")
  expect player.game.phase is :driving and player.game.best_score(:steady) == total
  expect (player.game.trip == App.new(1, :steady).trip) == (key == "r")

  // This trip is spent diving, so it scores nothing.
  _ = player.press("sssss")
  player.drive_home()
  expect player.screen().contains("You scored 0 of")
  expect player.screen().contains("Your best with Steady is {total.with_commas()}.")
}

test "R drives the same road again, whichever it was" {
  var player = Player(:arrived, seed: 77)
  _ = player.press("r")
  expect player.game.seed == 77 and player.game.trip == App.new(77, :steady).trip
}

type Act = key(Key) | wait | resize(Columns, Rows)
type Columns = Int where 78 <= it <= 81
type Rows = Int where 22 <= it <= 25
type Acts = List<Act> where it.size <= 40

test "the car moves just when the road is on the screen, with no card over it" (acts: Acts) {
  var player = Player(:driving)
  for act in acts {
    before = player.game.trip.car.ticks
    match act {
      :key(key) => player.session.send_keys(key.bytes)
      :wait => player.session.advance(40ms)
      :resize(columns, rows) => player.resize((columns, rows))
    }

    screen = player.screen()
    is_road_shown = screen.contains("────────      ") and not screen.contains("PAUSED")
    expect player.game.trip.car.ticks == before + if act is :wait and is_road_shown { 1 } else { 0 }
  }
}

test "a larger terminal shows the same window, and more of the road ahead" {
  var small = Player(:driving), large = Player(:driving, size: (200, 30)), has_more = false
  for traveled in 0..=1_700 by 50 {
    small.drive_to_place(traveled)
    large.drive_to_place(traveled)
    large_lines = large.screen().lines().map(line => line.pad_end(200).char_list())
    for row, line in small.screen().lines() {
      expect line.pad_end(80).char_list() == large_lines[row + 3][..80]
    }

    if large_lines[3 + 15][80..].has('█') { has_more = true }
  }

  expect has_more
}

// Returns the line and the column where this text begins, counting from 1.
fn position_of(text: Str, screen: Str) -> (Int, Int) {
  lines = screen.lines()
  row = lines.find_where(line => line.contains(text)) else panic("there's no {text} in {screen}")
  (row + 1, lines[row].cut_text(text).0.char_count() + 1)
}

test "the game is centered in a larger terminal, and so are its cards" {
  (size, top_line, card_position) =
    each(((80, 24), 1, (4, 29)), ((80, 25), 1, (4, 29)), ((200, 27), 2, (5, 77)))
  var player = Player(:title, size: size)
  title = player.screen()
  expect position_of("Score", title).0 == top_line
  expect position_of("↑/W tilt up", title).0 == top_line + 23
  expect position_of("HAND OUT THE WINDOW", title) == card_position
  expect position_of("PAUSED", player.press(" p")) == card_position
}

test "the marker for home moves on as the objects are passed" {
  var player = Player(:driving)
  expect player.screen().contains(" ●{"─".repeat(30)} Home")
  while 2 * player.game.trip.card.passed_count() < player.game.trip.card.targets.size {
    player.game.tick()
  }

  expect player.screen().contains(" {"━".repeat(15)}●{"─".repeat(15)} Home")
  player.drive_home()
  expect player.screen().contains(" {"━".repeat(30)}● Home")
}

// The numbers were recorded from the game, and change only if the flight or the scoring does.
test "the same keys at the same moments give the same flight and score as ever" {
  (seed, choice, score, height_sum) = each(
    (1, Choice.steady, 590, 206823449),
    (2, :steady, 365, 201674421),
    (3, :steady, 690, 209554868),
    (1, :dawdler, 170, 63085634),
    (2, :leadfoot, 350, 256826535),
    (3, :relay, 380, 185866986),
  )

  var player = Player(:driving, seed: seed, choice: choice), heights = 0
  keys = ["w", "s", "ww", "pp", "ss", "wwwwwwww", " ww", "s", "w"]
  while player.game.phase is :driving {
    ticks = player.game.trip.car.ticks
    if ticks % 30 == 0 { _ = player.press(keys[ticks / 30 % keys.size]) }
    player.game.tick()
    heights += player.game.trip.hand.height
  }

  expect (player.game.trip.card.total(), heights) == (score, height_sum)
}
