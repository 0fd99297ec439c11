import ./hand
import ./pilot { fly_one_tick }
import ./player { Player }
import ./scenery { Object }
import ./score

test rank_for_percent {
  0   => "You flew like a wet sock."
  19  => "You flew like a wet sock."
  20  => "You flew like a hen."
  39  => "You flew like a hen."
  40  => "You flew like a paper plane."
  59  => "You flew like a paper plane."
  60  => "You flew like a crop duster."
  74  => "You flew like a crop duster."
  75  => "You flew like a swallow."
  100 => "You flew like a swallow."
}

test "the percent is of the points that were there to be won" {
  // The hand starts 6 rows up, so it skims the silos and is far above the fences.
  silos = each(0, 19, 20, 39, 40, 59, 60, 74, 75, 100)
  var card = Scorecard.new(List.filled_by(100, i => Object {
    place: 30,
    kind: if i < silos { :silo } else { :fence },
  }))

  for traveled in 0..40 { card.observe(hand.Hand.new(90), traveled) }
  expect rank(card) == rank_for_percent(silos)
}

test "the rank at home goes by the share of the points that were there to be won" {
  (piloted_columns, least, most, animal) = each(
    (0, 0, 19, "wet sock"),
    (700, 20, 39, "hen"),
    (1_150, 40, 59, "paper plane"),
    (1_550, 60, 74, "crop duster"),
    (1_790, 75, 100, "swallow"),  // the whole road
  )

  var player = Player(:driving)
  while player.game.phase is :driving and player.game.trip.car.traveled() < piloted_columns {
    fly_one_tick(edit player)
  }

  // The rest of the way is spent diving, so it scores nothing.
  _ = player.press("s".repeat(12))
  player.drive_home()
  card = copy player.game.trip.card
  expect least <= card.total() / card.targets.size <= most
  expect player.screen().contains("HOME!  You flew like a {animal}.")
}

test "the title tells the real points and the real stall" {
  var player = Player(:title)
  title = player.screen()
  worths = [0, 1, 2, 3].map(rows => "{score.points(rows)}".pad_start(6)).join("")
  expect title.contains("Rows left clear     0     1     2     3")
  expect title.contains("Points         {worths}")
  expect title.contains("Past {hand.max_safe_tilt * hand.degrees_per_notch}° you stall")
}

test "the results show the whole number of any road" {
  seed = each(0, 99_999, 1_799_443_778_123_456_789, Int.min_value())
  var player = Player(:driving, seed: seed)
  while player.game.phase is :driving { fly_one_tick(edit player) }
  expect player.screen().contains("on road {seed}.")
}
