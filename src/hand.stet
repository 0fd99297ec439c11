// The hand as a wing: its tilt, its lift, its stall and how it moves.

// The wrist turns in notches. At 0 the hand is flat, and above that the fingers point up.
pub const degrees_per_notch = 3
pub const min_tilt = -3
pub const max_tilt = 12
pub const max_safe_tilt = 9
pub type Tilt = Int where min_tilt <= it <= max_tilt

// In km/h.
pub type Airspeed = Int where 0 <= it <= 200

// Heights are in fine steps above the horizon, so that a slow climb adds up.
pub const steps_per_row = 10_000
pub const max_height = 12 * steps_per_row

// In steps per tick.
type Climb = Int where -50_000 <= it <= 50_000

// The lift that holds the hand level. Six notches give this much at a village's 50 km/h.
pub const weight = 15_000

// How fast a hand with no lift ends up falling.
const fall_per_tick = 1_600

pub type Hand {
  pub readonly tilt: Tilt,
  pub readonly is_stalled: Bool,
  pub readonly height: Int,
  pub readonly climb: Climb,
}
  // The wrist never leaves the window.
  claim 0 <= @height <= max_height

  // Too much tilt is always a stall, and a flat hand never is.
  claim if @tilt > max_safe_tilt { @is_stalled }
  claim if @tilt <= 0 { not @is_stalled }

// No tilt up to 27° gives a lift that's nearer to the hand's weight.
pub spec fn is_level_tilt(tilt: Int, airspeed: Int) -> Bool {
  tilt <= 9 and every other in -3..=9 {
    (tilt * airspeed * airspeed - weight).abs() <= (other * airspeed * airspeed - weight).abs()
  }
}

pub fn level_tilt(airspeed: Airspeed) -> Tilt {
  var tilt: Tilt = 0

  // One more notch is nearer for as long as half a notch more would still be too little.
  while tilt < max_safe_tilt and (2 * tilt + 1) * airspeed.pow(2) < 2 * weight { tilt += 1 }
  tilt
}

// Starts halfway up, and as level as it can be at this airspeed.
pub fn Hand.new(airspeed: Airspeed) -> Hand {
  claim is_level_tilt(result.tilt, airspeed) and not result.is_stalled

  Hand { tilt: level_tilt(airspeed), is_stalled: false, height: max_height / 2, climb: 0 }
}

pub fn Hand.set_tilt(edit self, tilt: Tilt) {
  claim @tilt == tilt
  claim @is_stalled == (tilt > max_safe_tilt or (old @is_stalled and tilt > 0))
  claim @height == old @height and @climb == old @climb

  @tilt = tilt
  if tilt > max_safe_tilt { @is_stalled = true }
  if tilt <= 0 { @is_stalled = false }
}

pub type Move = tilt_up | tilt_down | flatten

// A key turns the wrist by one notch, as far as it goes, or straight back to flat. That can start
// or end a stall, and does nothing else.
pub spec fn is_steered(before: Hand, after: Hand, move: Move) -> Bool {
  tilt = match move {
    :tilt_up => min(before.tilt + 1, max_tilt)
    :tilt_down => max(before.tilt - 1, min_tilt)
    :flatten => 0
  }

  after.tilt == tilt
    and after.is_stalled == (tilt > max_safe_tilt or (before.is_stalled and tilt > 0))
    and after.height == before.height
    and after.climb == before.climb
}

pub fn Hand.steer(edit self, move: Move) {
  claim is_steered(old self, self, move)

  match move {
    :tilt_up => if @tilt < max_tilt { @set_tilt(@tilt + 1) }
    :tilt_down => if @tilt > min_tilt { @set_tilt(@tilt - 1) }
    :flatten => @set_tilt(0)
  }
}

// The lift of a hand that isn't stalled.
pub fn lift_at(tilt: Tilt, airspeed: Airspeed) -> Int { tilt * airspeed.pow(2) }

pub fn Hand.lift(self, airspeed: Airspeed) -> Int {
  claim result == if @is_stalled { 0 } else { @tilt * airspeed * airspeed }

  if @is_stalled { 0 } else { lift_at(@tilt, airspeed) }
}

// In columns, from the wrist to the fingertips.
pub const hand_width = 10

// Returns how many half rows above the horizon the underside is, `x` columns from the wrist. The
// slope is exaggerated, so that every notch shows.
pub fn Hand.underside(self, x: Int) -> Int {
  require 0 <= x < hand_width

  2 * @height / steps_per_row + (x * @tilt + 6).floor_div(12)
}

// The climb after a tick in the open. It goes a fifth of the way toward a steady rate, which is in
// proportion to the lift that's to spare, and is a fall of 4 rows a second with no lift at all.
spec fn eased_climb(climb: Int, lift: Int) -> Int {
  steady = (lift - weight) * 4 * steps_per_row / (25 * weight)
  (4 * climb + steady) / 5
}

// Returns the hand one tick later. Its climb eases toward the rate at which drag would balance its
// lift and its weight, and the window's frame stops it at the top and the bottom.
pub fn Hand.flown(self, airspeed: Airspeed) -> Hand {
  claim result.tilt == @tilt and result.is_stalled == @is_stalled

  // It moves by its new climb, unless the frame stops it dead.
  spec eased = eased_climb(@climb, @lift(airspeed))
  claim result.height == min(max(@height + eased, 0), max_height)
  claim result.climb == if result.height == @height + eased { eased } else { 0 }

  // A hand never starts to rise without enough lift, or to sink with enough.
  claim if @lift(airspeed) <= weight and @climb <= 0 { result.height <= @height }
  claim if @lift(airspeed) >= weight and @climb >= 0 { result.height >= @height }

  // A stalled hand that isn't still coasting upward does fall.
  claim if @is_stalled and @climb <= 0 and @height > 0 { result.height < @height }

  steady_climb = (@lift(airspeed) - weight) * fall_per_tick / weight
  climb = (4 * @climb + steady_climb) / 5
  height = @height + climb
  if height < 0 { return Hand { ..self, height: 0, climb: 0 } }
  if height > max_height { return Hand { ..self, height: max_height, climb: 0 } }
  Hand { ..self, height, climb }
}

// Two hands that are moving alike and get the same lift go on moving alike.
pub proof fn only_lift_moves_a_hand(a: Hand, a_air: Airspeed, b: Hand, b_air: Airspeed) {
  require a.height == b.height and a.climb == b.climb and a.lift(a_air) == b.lift(b_air)

  claim a.flown(a_air).height == b.flown(b_air).height
  claim a.flown(a_air).climb == b.flown(b_air).climb
}

// This is about one tick. Over several, the hand with more lift can hit the top of the window
// first, and lose its climb there.
pub proof fn more_lift_is_never_lower(
  less: Hand,
  less_air: Airspeed,
  more: Hand,
  more_air: Airspeed,
) {
  require less.height <= more.height and less.climb <= more.climb
  require less.lift(less_air) <= more.lift(more_air)

  claim less.flown(less_air).height <= more.flown(more_air).height

  // One more percent on the gauge does tell, unless both hands end up against the frame.
  claim if more.lift(more_air) - less.lift(less_air) >= weight / 100 {
    less.flown(less_air).height < more.flown(more_air).height
      or less.flown(less_air).height == max_height
      or more.flown(more_air).height == 0
  }
}

// Short of a stall, tilting up never costs height, and nor does faster air under raised fingers.
pub proof fn more_tilt_or_air_is_never_lower(
  less: Hand,
  less_air: Airspeed,
  more: Hand,
  more_air: Airspeed,
) {
  require less.height == more.height and less.climb == more.climb
  require not less.is_stalled and not more.is_stalled and less.tilt <= more.tilt
  require less_air == more_air or (less_air < more_air and less.tilt >= 0)

  claim less.flown(less_air).height <= more.flown(more_air).height
}

// The claims above go by the constants, and this ties those to the numbers that a player is given.
pub proof fn the_limits_are_as_told(flier: Hand) {
  claim -9 <= flier.tilt * degrees_per_notch <= 36
  claim max_safe_tilt * degrees_per_notch == 27
  claim max_height == 12 * steps_per_row and flier.underside(0) <= 2 * 12
  claim every x in 0..hand_width { flier.underside(x) >= -2 }
}
