// Strings skims together, and reads the advice line.
import extra/tui { Color }
import ./driver { Choice }
import ./layouts { find_seed_of_each_layout }
import ./pilot { fly_one_tick }
import ./player { Player, advice_line, name_at_wheel, number_after }

const truck_advice = "Truck! In its wake, a blast (≈) throws you up and a lull (·) drops you."

fn expect_line(edit player: Player, time: Duration, line: Str) {
  player.drive_to_time(time)
  expect advice_line(player.screen()) == line
}

fn expect_score(edit player: Player, score: Int) {
  expect number_after(player.screen(), "Score") == score
}

fn expect_final_score(edit player: Player, score: Str) {
  player.drive_home()
  expect player.screen().contains("You scored {score} on road")
}

// The third skim is scored shortly before 24.4 s.
fn three_skims() -> Player {
  var player = Player(:driving, seed: 3, choice: :dawdler)
  player.press_at(17_600ms, "w")
  player
}

fn four_skims() -> Player {
  var player = Player(:driving, seed: 10)
  for (time, key) in [(8s, "s"), (11_600ms, "w"), (15_200ms, "w")] { player.press_at(time, key) }
  player
}

test "the third skim is cheered for two seconds, in place of the advice" {
  var player = three_skims()
  expect_line(edit player, 23s, truck_advice)
  expect_score(edit player, 300)
  expect player.game.trip.card.run_length() == 2
  for time in [24_400ms, 25_800ms] {
    expect_line(edit player, time, "3 skims in a row!")
    expect_score(edit player, 400)
  }

  expect_line(edit player, 26_280ms, truck_advice)
  expect_final_score(edit player, "555 of 7,600")
}

test "a cheer starts with the score, is green, and lasts just 50 ticks" {
  var player = three_skims()
  player.drive_to_time(23s)
  while number_after(player.screen(), "Score") == 300 {
    expect advice_line(player.screen()) == truck_advice
    player.wait(1)
  }

  written = player.frame().runs()[21].filter(run => not run.text.is_blank())
  expect written.map(run => run.style.color) == [Color.numbered(114)]
  for _ in 0..50 {
    expect advice_line(player.screen()) == "3 skims in a row!"
    player.wait(1)
  }

  expect advice_line(player.screen()) == truck_advice
}

test "the next skim replaces a cheer, and a close pass ends it" {
  var player = four_skims()
  expect_line(edit player, 20s, "3 skims in a row!")
  expect_score(edit player, 350)
  expect_line(edit player, 22s, "4 skims in a row!")
  expect_score(edit player, 450)
  expect_line(edit player, 23s, truck_advice)
  expect_score(edit player, 460)
  expect player.screen().contains("Last: +10 ")
  expect_final_score(edit player, "810 of 7,700")
}

test "a bump ends a cheer only once it's scored" {
  var player = Player(:driving, seed: 5)
  player.press_at(22s, "s")
  expect_line(edit player, 24_800ms, "3 skims in a row!")
  expect_score(edit player, 320)
  expect player.game.trip.card.targets.any(target => target.mark is :passing(rows) and rows < 0)
  expect_line(edit player, 25_400ms, "")
  expect player.screen().contains("Last: bump")
}

test "a run goes on after its cheer has run out" {
  var player = Player(:driving, seed: 5, choice: :dawdler)
  for time in [20_400ms, 21_200ms, 22_800ms] { player.press_at(time, "w") }
  expect_line(edit player, 25s, "3 skims in a row!")
  expect_line(edit player, 26_240ms, truck_advice)
  expect_line(edit player, 27s, "4 skims in a row!")
  expect_score(edit player, 560)
}

test "in a pause a cheer stays, and its time stands still" {
  var player = three_skims()
  player.drive_to_time(25s)
  expect player.press("p").contains("PAUSED")
  player.wait(125)
  expect advice_line(player.screen()) == "3 skims in a row!"
  _ = player.press("p")
  expect_line(edit player, 25_800ms, "3 skims in a row!")
  expect_line(edit player, 26_280ms, truck_advice)
}

test "a stall's advice comes first, and the cheer's time runs on behind it" {
  var player = three_skims()
  player.press_at(24_400ms, "wwwwww")
  expect_line(edit player, 24_600ms, "STALLED! Flatten your hand with Space.")
  expect player.press("p").contains("STALLED! Drive on with P")
  _ = player.press("p")
  player.press_at(24_800ms, " ")
  expect_line(edit player, 25_200ms, "3 skims in a row!")
  expect_line(edit player, 26_280ms, truck_advice)
}

test "a new trip has no run, and no cheer left over" {
  var player = four_skims()
  player.drive_home()
  _ = player.press("r")
  expect player.game.trip.card.run_length() == 0
  while player.game.phase is :driving {
    if player.game.trip.car.ticks % 25 == 0 {
      expect not advice_line(player.screen()).contains("skims")
    }

    expect player.game.trip.cheer() is none
    player.game.tick()
  }
}

test "a cheer covers a sign's advice until the last second before the speed changes" {
  var player = Player(:driving, seed: 25, choice: :leadfoot)
  expect_line(edit player, 71_840ms, "3 skims in a row!")
  advice = "Village: Leadfoot will do 65 km/h, where 12° gives 112% lift. Climb early."
  speed = number_after(player.screen(), "Car")
  for _ in 0..25 {
    player.wait(1)
    expect advice_line(player.screen()) == advice and number_after(player.screen(), "Car") == speed
  }

  player.wait(1)
  expect number_after(player.screen(), "Car") != speed
}

const village_advice = "Village: Steady will do 50 km/h, where 18° gives 100% lift. Climb early."

test "once a sign's advice has had its second, a cheer stays up while the speed changes" {
  var player = Player(:driving, seed: 4)
  player.press_at(34s, "w")
  for time in [42s, 43s] { expect_line(edit player, time, village_advice) }
  for (time, speed) in [
    (43_200ms, 70),
    (43_800ms, 70),
    (44_280ms, 70),
    (44_320ms, 69),
    (44_400ms, 68),
  ] {
    expect_line(edit player, time, "3 skims in a row!")
    expect number_after(player.screen(), "Car") == speed
  }

  expect_final_score(edit player, "765 of 7,700")
}

test "a stall breaks the second of a sign's advice, which then takes a cheer's place" {
  var player = Player(:driving, seed: 4)
  player.press_at(34s, "w")
  player.press_at(42_400ms, "wwwwwww")
  expect_line(edit player, 42_400ms, "STALLED! Flatten your hand with Space.")
  player.press_at(42_600ms, " www")
  expect_line(edit player, 43s, village_advice)
  expect_line(edit player, 43_200ms, "3 skims in a row!")
  expect_line(edit player, 43_800ms, village_advice)
  expect_line(edit player, 44_400ms, "3 skims in a row!")
  expect_final_score(edit player, "665 of 7,700")
}

test "a run and its cheer go on through a change of driver" {
  var player = Player(:driving, choice: :relay)
  while player.game.trip.car.driver is :dawdler { fly_one_tick(edit player) }
  expect name_at_wheel(player.screen()) == "Steady"
  expect advice_line(player.screen()) == "17 skims in a row!"
}

test "there's no cheer at home, even if one had time left" {
  var player = Player(:driving, seed: 21, choice: :leadfoot)
  while player.game.trip.car.speed > 1 { fly_one_tick(edit player) }
  expect advice_line(player.screen()) == "6 skims in a row!"
  player.wait(1)
  expect player.game.phase is :arrived
  expect advice_line(player.screen()) == "Home: the air is about to run out."
}

test "on every layout, no run of skims costs a sign's advice its second before the speed changes" {
  set_time_limit(120s)
  var choice = each(Choice.all), cheered_signs = 0
  for seed in find_seed_of_each_layout() {
    var player = Player(:driving, seed: seed, choice: choice)
    for sign in copy player.game.trip.road.signs {
      while sign.column(player.game.trip.car.traveled()) >= 80 { fly_one_tick(edit player) }
      speed_before = player.game.trip.car.speed
      var unbroken = 0, longest = 0, is_cheered = false
      while player.game.trip.car.speed == speed_before
          and sign.column(player.game.trip.car.traveled()) > 50 {
        line = advice_line(player.dashboard())
        if line.ends_with("skims in a row!") { is_cheered = true }
        unbroken = if line.contains(" will do ") or line.starts_with("Home: ") {
          unbroken + 1
        } else {
          0
        }

        longest = max(longest, unbroken)
        fly_one_tick(edit player)
      }

      expect player.game.trip.car.speed == speed_before or longest >= 25
      if is_cheered { cheered_signs += 1 }
    }
  }

  expect cheered_signs >= 48
}

// What each tick of the pilot's trip had. `earned` is the cheer that would be up if no sign ever
// took its place: the run's length, for 50 ticks from its third skim and from each later one.
data Sample { traveled: Int, speed: Int, earned: Int?, shown: Int? }

fn sample_trip(edit player: Player) -> List<Sample> {
  var samples = List<Sample>(), next = 0, run = 0, ticks_left = 0
  while player.game.phase is :driving {
    trip = player.game.trip
    if trip.card.targets.get(next)?.mark is some(:scored(rows)) {
      next += 1
      run = if rows == 0 { run + 1 } else { 0 }
      ticks_left = if run >= 3 { 50 } else { 0 }
    }

    earned: Int? = if ticks_left > 0 { run } else { none }
    samples.push(Sample {
      traveled: trip.car.traveled(),
      speed: trip.car.speed,
      earned,
      shown: trip.cheer(),
    })

    ticks_left -= 1
    fly_one_tick(edit player)
  }

  samples
}

// Returns the ticks that the advice for the sign at `place` has to be given, if the earned cheers
// would leave it no whole second before the speed changes. Otherwise there are none.
fn ticks_of_clash(samples: [Sample], place: Int) -> List<Int> {
  first = samples.find_where(sample => place - sample.traveled < 80) else panic("it's never seen")
  count = samples[first..].find_where(sample => sample.speed != samples[first].speed) else return []
  change = first + count
  if samples[change].traveled > place { return [] }  // That's for a truck, or for the next sign.
  gaps = samples[first..change].split_where(sample => sample.earned is not none)
  if gaps.any(gap => gap.size >= 25) { return [] }

  // It's the last second before the change, unless the advice is already up when that begins.
  var start = change - 25
  while start > first and samples[start - 1].earned is none { start -= 1 }
  List.filled_by(25, i => start + i)
}

test "on every layout, each cheer is the one that was earned, and gives way only in a clash" {
  set_time_limit(120s)
  var choice = each(Choice.all), clashes = 0
  for seed in find_seed_of_each_layout() {
    var player = Player(:driving, seed: seed, choice: choice)
    samples = sample_trip(edit player)
    signs = player.game.trip.road.signs
    clashing = Set.of(signs.flat_map(sign => ticks_of_clash(samples, sign.place)))
    for tick, sample in samples {
      expect sample.shown == if clashing.has(tick) { none } else { sample.earned }
    }

    if not clashing.is_empty() { clashes += 1 }
  }

  expect clashes > 0
}
