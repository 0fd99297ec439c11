// Who can be at the wheel, how fast each of them goes, and how they take turns.
import ./road { Road, Sign, Speed, Zone }

pub table Driver | title: Str | behind_truck: Speed | overtaking: Speed {
  dawdler        | "Dawdler"  | 55                  | 85
  steady         | "Steady"   | 65                  | 105
  leadfoot       | "Leadfoot" | 70                  | 135
}

// The speed that a sign brings this driver to. Steady's is exactly its limit.
pub table speed_for(driver: Driver, zone: Zone) -> Speed {
  :dawdler  | :open_road or :trucks => 70
  :dawdler  | :village              => 45
  :dawdler  | :bends                => 55
  :dawdler  | :highway              => 85
  :steady   | _                     => zone.limit
  :leadfoot | :open_road or :trucks => 120
  :leadfoot | :village              => 65
  :leadfoot | :bends                => 90
  :leadfoot | :highway              => 140
  _         | :home                 => 0
}

// What the player can pick for a trip.
pub table Choice | title: Str | first_driver: Driver {
  dawdler        | "Dawdler"  | :dawdler
  steady         | "Steady"   | :steady
  leadfoot       | "Leadfoot" | :leadfoot
  relay          | "Relay"    | :dawdler
}

pub table choice_after(choice: Choice) -> Choice {
  :steady   => :leadfoot
  :leadfoot => :relay
  :relay    => :dawdler
  :dawdler  => :steady
}

// Returns the driver who obeys this sign.
pub fn Choice.driver_at(self, road: Road, sign: Sign) -> Driver {
  spec villages_passed =
    road.signs.filter(other => other.zone is :village).count(village => village.place < sign.place)
  claim (result is :dawdler) == (self is :dawdler or (self is :relay and villages_passed == 0))
  claim (result is :leadfoot) == (self is :leadfoot or (self is :relay and villages_passed >= 2))

  if self is not :relay { return @first_driver }
  match road.signs.count(other => other.zone is :village and other.place < sign.place) {
    0 => :dawdler
    1 => :steady
    else => :leadfoot
  }
}

spec fn has_speeds(driver: Driver, speeds: [Int]) -> Bool {
  speeds == [
    speed_for(driver, :open_road),
    speed_for(driver, :village),
    speed_for(driver, :bends),
    speed_for(driver, :highway),
    driver.behind_truck,
    driver.overtaking,
  ]
}

// The car's claims go by the tables above, and this ties those to the numbers that a player is
// given.
pub proof fn the_drivers_are_as_told(driver: Driver, zone: Zone) {
  claim has_speeds(:dawdler, [70, 45, 55, 85, 55, 85])
  claim has_speeds(:steady, [90, 50, 70, 110, 65, 105])
  claim has_speeds(:leadfoot, [120, 65, 90, 140, 70, 135])
  claim speed_for(driver, :trucks) == speed_for(driver, :open_road)
    and speed_for(driver, :home) == 0
  claim speed_for(:steady, zone) == zone.limit
  claim Choice.relay.first_driver is :dawdler
}
