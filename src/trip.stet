// One drive, a tick at a time. This module knows nothing about the screen or the clock.
import ./hand { Airspeed, Hand }

pub const tick_time = 40ms

pub type Trip { pub hand: Hand }

pub fn Trip.new() -> Trip { Trip { hand: Hand.new() } }

pub fn Trip.airspeed(self) -> Airspeed { 90 }

pub fn Trip.tick(edit self) { @hand = @hand.flown(@airspeed()) }
