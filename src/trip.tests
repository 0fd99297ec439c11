import ./pilot { fly_one_tick }
import ./player { Player }

test "every trip passes three villages at their limit, and gets home" (seed: Int) {
  var trip = Trip.new(seed, :steady), villages = 0
  while not trip.is_over() {
    expect tick_time * trip.car.ticks < 4m
    speed_before = trip.car.speed
    trip.tick()
    if speed_before > 50 and trip.car.speed == 50 { villages += 1 }
  }

  expect villages == 3
  expect trip.road.signs.last()?.zone == :home
  expect trip.road.signs.last() is some(home) and 0 <= home.column(trip.car.traveled()) < 60
}

test "a seed always gives the same road, and seeds differ" {
  expect Trip.new(7, :steady).road == Trip.new(7, :steady).road
  expect [1, 2, 3].any(seed => Trip.new(seed, :steady).road != Trip.new(7, :steady).road)
}

test "a seed gives the same scenery, signs and wakes whoever drives" (seed: Int, choice: Choice) {
  (trip, usual) = (Trip.new(seed, choice), Trip.new(seed, :steady))
  expect trip.road == usual.road and trip.card == usual.card
}

test "the airspeed is the car's speed, except in the three wakes" (seed: Int, choice: Choice) {
  var trip = Trip.new(seed, choice), wakes = 0, was_rough = false
  while not trip.is_over() {
    trip.tick()
    is_rough = trip.airspeed() != trip.car.speed
    if is_rough {
      expect trip.road.trucks.any(truck => 14 < truck.column(trip.car.traveled()) <= 42)
      expect (trip.airspeed() - trip.car.speed).abs() >= 15
      if not was_rough { wakes += 1 }
    }

    was_rough = is_rough
  }

  expect wakes == 3
}

test "the objects start ahead of the hand, never overlap, and are all behind it at home" (
  seed: Int,
  choice: Choice,
) {
  var trip = Trip.new(seed, choice), free_from = 45
  for object in trip.card.targets.map(target => target.object) {
    expect object.place >= free_from
    free_from = object.place + object.kind.width()
  }

  while not trip.is_over() { trip.tick() }
  expect free_from <= trip.car.traveled() + 14 and trip.card.targets.size > 50
  expect trip.card.targets.all(target => target.mark is :scored(_))
}

fn percent_scored(card: Scorecard) -> Int { 100 * card.total() / card.best_possible() }

test "every road rewards a fair player" (seed: Int) {
  set_time_limit(120s)
  var player = Player(:driving, seed: seed)
  while player.game.phase is :driving { fly_one_tick(edit player) }
  expect percent_scored(player.game.trip.card) >= 55
}

test "no tilt does well if it's just held" {
  player = Player(:arrived, seed: each(1, 2), keys: " " + "w".repeat(each(0..=10)))
  expect percent_scored(player.game.trip.card) < 20
}
