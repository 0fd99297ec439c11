// One drive, a tick at a time. This module knows nothing about the screen or the clock.
import ./car { Car, has_cause_in_view, has_driven_one_tick }
import ./driver { Choice, speed_for }
import ./hand { Airspeed, Hand, Move, is_level_tilt, is_steered }
import ./road { Road, is_gust_at_wrist }
import ./route
import ./scenery { are_in_order }
import ./score { Scorecard, are_marks_in_step, is_hand_counted, is_last_result_kept, has_seen_hand }

pub const tick_time = 40ms

pub type Trip {
  pub readonly road: Road,
  pub readonly card: Scorecard,
  pub readonly car: Car,
  pub readonly hand: Hand,
}
  // No object is skipped, and none is scored before the hand has passed the whole of it.
  claim are_marks_in_step(@card.targets, @car.traveled())

  // Objects are scored one at a time, from the first to the last.
  claim are_in_order(@card.targets.map(target => target.object))

  // Any Trip can be painted, so the player never sees a gap or a touch that wasn't counted.
  claim is_hand_counted(@card.targets, @hand, @car.traveled())

pub fn Trip.new(seed: Int, choice: Choice) -> Trip {
  claim result.card.total() == 0 and result.car.ticks == 0
  claim result.card.last_result() is none

  // The first driver is at their speed for the open road, and the hand is level for that speed.
  claim result.car.choice == choice and result.car.driver == choice.first_driver
  claim result.car.speed == speed_for(choice.first_driver, :fields)
  claim is_level_tilt(result.hand.tilt, result.car.speed) and not result.hand.is_stalled

  planned = route.plan(seed)
  driven = Car.new(choice)
  Trip {
    road: planned.road,
    card: Scorecard.new(planned.objects),
    car: driven,
    hand: Hand.new(driven.speed),
  }
}

// No gust is as fast as a car that's near a truck, so this is never negative.
fn airspeed_of(driven: Car, along: Road) -> Airspeed {
  driven.speed + along.gust(driven.traveled())
}

pub fn Trip.airspeed(self) -> Airspeed {
  claim is_gust_at_wrist(@road, @car.traveled(), result - @car.speed)
  claim (result - @car.speed).abs() <= 30

  airspeed_of(@car, @road)
}

pub fn Trip.is_over(self) -> Bool { @car.speed == 0 }

// The wrist has turned, and every object has seen where that left the fingers. Nothing else has
// changed.
pub spec fn is_one_move_later(before: Trip, after: Trip, move: Move) -> Bool {
  after.road == before.road
    and after.car == before.car
    and is_steered(before.hand, after.hand, move)
    and has_seen_hand(before.card.targets, after.card.targets, after.hand, after.car.traveled())
}

pub fn Trip.steer(edit self, move: Move) {
  claim is_one_move_later(old self, self, move)

  // No key wins or loses points on the spot.
  claim @card.total() == (old @card).total()
  claim @card.last_result() == (old @card).last_result()

  @hand.steer(move)
  @card.observe(@hand, @car.traveled())
}

// The car has driven once, the hand has flown once on the airspeed that the gauge now shows, and
// every object has seen where that left it. Nothing else has changed.
pub spec fn is_one_tick_later(before: Trip, after: Trip) -> Bool {
  after.road == before.road
    and has_driven_one_tick(before.car, after.car, after.road)
    and after.hand == before.hand.flown(after.airspeed())
    and has_seen_hand(before.card.targets, after.card.targets, after.hand, after.car.traveled())
}

pub fn Trip.tick(edit self) {
  claim is_one_tick_later(old self, self)
  claim is_last_result_kept(old @card, @card)
  claim if @car.speed != old @car.speed { has_cause_in_view(@road, @car.traveled()) }

  @car.drive(@road)
  @hand = @hand.flown(airspeed_of(@car, @road))
  @card.observe(@hand, @car.traveled())
}
