// Lays out a road from a seed.
import random { Rng }
import ./road { Road, Sign, Zone }

// The open road before the first sign, in columns.
const lead_in = 170

// How far a zone runs from its sign, in columns.
table length(zone: Zone) -> Int {
  :fields  => 170
  :village => 120
  :woods   => 150
  :highway => 220
  :home    => 0
}

// Three rounds of countryside, each of which ends in a village. The last village is home.
fn plan_zones(edit rng: Rng) -> List<Zone> {
  var countryside: List<Zone> = [:woods, :highway, :fields], zones = List<Zone>()
  rng.shuffle(edit countryside)
  for zone in countryside { zones.extend([zone, :village]) }
  zones + [:home]
}

pub fn plan(seed: Int) -> Road {
  var rng = random.new(seed), road = Road { signs: [] }, place = lead_in
  for zone in plan_zones(edit rng) {
    road.signs.push(Sign { place, zone })
    place += length(zone)
  }

  road
}

// The number is short, so that a player can note it down and drive that road again.
pub fn random_seed() -> Int { Random.below(100_000) }
