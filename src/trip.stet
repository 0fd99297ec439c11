// One drive, a tick at a time, and which message the player gets at each moment of it. This module
// has no clock, and leaves all wording and painting to others.
import ./car { Car, has_cause_in_view, has_driven_one_tick }
import ./driver { Choice, Driver, speed_for }
import ./hand { Airspeed, Hand, Move, is_level_tilt, is_steered }
import ./road { Road, Zone, is_gust_at_wrist, window_columns, wrist_column }
import ./route
import ./scenery { are_in_order }
import ./score { Scorecard, are_marks_in_step, is_hand_counted, is_last_result_kept, has_seen_hand }

const ticks_per_second = 25
pub const tick_time = 1s / ticks_per_second

const shortest_cheered_run = 3
const cheer_ticks = 2 * ticks_per_second

// What the advice line can be about.
pub type Message =
  | stall
  | cheer(Int)          // for a run of this length
  | sign(Zone, Driver)  // and who will obey it
  | truck

// A sign's advice has to be up for an unbroken second before the speed changes. This is how that
// stands for the sign in the window, or else for the next one.
type Warning =
  | owed(Int)  // for this many more ticks
  | given
  | missed  // The speed changed first, as it can during a stall.

pub type Trip {
  pub readonly road: Road,
  pub readonly card: Scorecard,
  pub readonly car: Car,
  pub readonly hand: Hand,
  last_scored_tick: Int = 0,
  warning: Warning = :owed(ticks_per_second),
}
  // No object is skipped, and none is scored before the hand has passed the whole of it.
  claim are_marks_in_step(@card.targets, @car.traveled())

  // Objects are scored one at a time, from the first to the last.
  claim are_in_order(@card.targets.map(target => target.object))

  // Any Trip can be painted, so the player never sees a gap or a touch that wasn't counted.
  claim is_hand_counted(@card.targets, @hand, @car.traveled())

pub fn Trip.new(seed: Int, choice: Choice) -> Trip {
  claim result.card.total() == 0 and result.car.ticks == 0
  claim result.card.last_result() is none and result.card.run_length() == 0

  // The first driver is at their speed for the open road, and the hand is level for that speed.
  claim result.car.choice == choice and result.car.driver == choice.first_driver
  claim result.car.speed == speed_for(choice.first_driver, :open_road)
  claim is_level_tilt(result.hand.tilt, result.car.speed) and not result.hand.is_stalled

  planned = route.plan(seed)
  driven = Car.new(choice)
  Trip {
    road: planned.road,
    card: Scorecard.new(planned.objects),
    car: driven,
    hand: Hand.new(driven.speed),
  }
}

// No gust is as fast as a car that's near a truck, so this is never negative.
fn airspeed_of(driven: Car, along: Road) -> Airspeed {
  driven.speed + along.gust(driven.traveled())
}

pub fn Trip.airspeed(self) -> Airspeed {
  claim is_gust_at_wrist(@road, @car.traveled(), result - @car.speed)
  claim (result - @car.speed).abs() <= 30

  airspeed_of(@car, @road)
}

pub fn Trip.is_over(self) -> Bool { @car.speed == 0 }

// Decides who gets the advice line. The dashboard paints this, and a sign's warning is timed by it.
pub fn Trip.message(self) -> Message? {
  // A stall comes first, and then a cheer.
  claim (result is some(:stall)) == (@hand.is_stalled and @car.speed > 0)
  claim if result is some(:cheer(skims)) { @cheer() == skims }
  claim if @cheer() is some(skims) and not @hand.is_stalled { result == Message.cheer(skims) }

  if @hand.is_stalled and not @is_over() { return :stall }
  if @cheer() is some(skims) { return :cheer(skims) }
  @road_advice()
}

// Returns the message about the sign or the truck that's coming up, even if another one covers it.
pub fn Trip.road_advice(self) -> Message? {
  traveled = @car.traveled()
  if @road.sign_in_window(traveled) is some(sign) {
    return :sign(sign.zone, @car.choice.driver_at(@road, sign))
  }

  if @road.trucks.any(truck => wrist_column < truck.column(traveled) < window_columns) {
    return :truck
  }

  none
}

// Returns how the warning will stand once the present message has been up for one more tick.
fn Trip.next_warning(self) -> Warning {
  if @road.sign_in_window(@car.traveled()) is none { return :owed(ticks_per_second) }
  :owed(ticks) = @warning else return @warning

  // The second starts again whenever another message covers the sign's.
  ticks_left = if @message() is some(:sign(_, _)) { ticks - 1 } else { ticks_per_second }
  if ticks_left == 0 { return :given }
  if @car.will_heed_sign_within(1, @road) { :missed } else { :owed(ticks_left) }
}

// This is the last chance to give a sign's warning, so a cheer has to give way to it.
fn Trip.is_warning_due(self) -> Bool {
  @warning is :owed(_) and @car.will_heed_sign_within(ticks_per_second, @road)
}

// Returns the length of the run, while its last skim is being cheered.
pub fn Trip.cheer(self) -> Int? {
  spec is_earned =
    @card.run_length() >= 3 and @car.ticks - @last_scored_tick < 50 and @car.speed > 0
  claim if result is some(skims) { is_earned and skims == @card.run_length() }

  // Only a sign that's in the window can cost the player a cheer.
  claim if is_earned and result is none {
    @road.signs.any(sign => 0 <= sign.column(@car.traveled()) < 80)
  }

  if @is_over() or @car.ticks - @last_scored_tick >= cheer_ticks { return none }
  length = @card.run_length()
  if length < shortest_cheered_run or @is_warning_due() { none } else { length }
}

// The wrist has turned, and every object has seen where that left the fingers. Nothing else has
// changed.
pub spec fn is_one_move_later(before: Trip, after: Trip, move: Move) -> Bool {
  after.road == before.road
    and after.car == before.car
    and after.last_scored_tick == before.last_scored_tick
    and after.warning == before.warning
    and is_steered(before.hand, after.hand, move)
    and has_seen_hand(before.card.targets, after.card.targets, after.hand, after.car.traveled())
}

pub fn Trip.steer(edit self, move: Move) {
  claim is_one_move_later(old self, self, move)

  // No key wins or loses points on the spot.
  claim @card.total() == (old @card).total()
  claim @card.last_result() == (old @card).last_result()
  claim @card.run_length() == (old @card).run_length()

  @hand.steer(move)
  @card.observe(@hand, @car.traveled())
}

// The car has driven once, the hand has flown once on the airspeed that the gauge now shows, and
// every object has seen where that left it. The road hasn't changed.
pub spec fn is_one_tick_later(before: Trip, after: Trip) -> Bool {
  after.road == before.road
    and has_driven_one_tick(before.car, after.car, after.road)
    and after.hand == before.hand.flown(after.airspeed())
    and has_seen_hand(before.card.targets, after.card.targets, after.hand, after.car.traveled())
}

pub fn Trip.tick(edit self) {
  claim is_one_tick_later(old self, self)
  claim is_last_result_kept(old @card, @card)

  // A cheer's time starts again in just the ticks that score an object.
  claim @last_scored_tick
    == if @card.passed_count() == (old @card).passed_count() {
      old @last_scored_tick
    } else {
      @car.ticks
    }

  claim if @car.speed != old @car.speed { has_cause_in_view(@road, @car.traveled()) }

  @warning = @next_warning()
  @car.drive(@road)
  @hand = @hand.flown(airspeed_of(@car, @road))

  passed_before = @card.passed_count()
  @card.observe(@hand, @car.traveled())
  if @card.passed_count() > passed_before { @last_scored_tick = @car.ticks }
}
