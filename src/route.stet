// Lays out a road and its scenery from a seed.
import random { Rng }
import ./road { Gust, Road, Sign, Truck, Zone, wake_width }
import ./scenery { Kind, Object, are_in_order }

// The open road before the first sign, in columns.
const lead_in = 170

// The skyline is empty before this place, and for `run_out` columns before the sign for home.
const first_object = 45
const run_out = 30

// A truck is this far past its warning, so it comes into view as that sign leaves.
const truck_lead = 140

// How far a zone runs from its sign, in columns.
table length(zone: Zone) -> Int {
  :open_road => 170
  :village   => 120
  :bends     => 150
  :highway   => 220
  :trucks    => 240
  :home      => 0
}

// Three rounds of some countryside and a truck, each of which ends in a village. The last village
// is home.
fn plan_zones(edit rng: Rng) -> List<Zone> {
  var countryside: List<Zone> = [:bends, :highway, :open_road], zones = List<Zone>()
  rng.shuffle(edit countryside)
  for zone in countryside {
    zones.extend(
      if rng.chance(0.5) { [zone, :trucks, :village] } else { [:trucks, zone, :village] }
    )
  }

  zones + [:home]
}

// Blasts and lulls take turns, and each lasts long enough to move the hand.
fn plan_wake(edit rng: Rng) -> [Gust; wake_width] {
  var wake: [Gust; wake_width] = [0; wake_width]
  var direction = if rng.chance(0.5) { 1 } else { -1 }, start = 0
  while start < wake_width {
    gust = direction * rng.between(15, 30)
    end = min(start + rng.between(3, 5), wake_width)
    for column in start..end { wake[column] = gust }
    (start, direction) = (end, -direction)
  }

  wake
}

// A kind that's listed twice is twice as likely.
fn kinds_in(zone: Zone) -> List<Kind> {
  match zone {
    :open_road => [:fence, :fence, :hedge, :cow, :haystack, :barn, :barn, :silo, :oak, :windmill]
    :village => [:cottage, :cottage, :house, :house, :church, :hedge, :oak]
    :bends => [:pine, :pine, :oak, :oak, :poplar, :hedge, :cottage]
    :highway => [:fence, :hedge, :warehouse, :warehouse, :poplar, :silo, :windmill]
    :trucks => [:fence, :hedge, :cow, :haystack, :barn, :oak]
    :home => []
  }
}

// Fills a zone with objects that don't overlap. The gaps grow with the speed limit, so that there's
// about as long to change height in each zone.
fn plan_objects(edit rng: Rng, zone: Zone, start: Int, end: Int) -> List<Object> {
  claim every object in result {
    object.place >= start and object.place + object.kind.width() <= end
  }

  claim are_in_order(result)

  var objects = List<Object>(), place = start
  loop {
    kinds = kinds_in(zone).filter(kind => kind != objects.last()?.kind)
    kind = rng.choice(kinds) else return objects
    place += zone.limit / 10 + rng.below(6)
    if place + kind.width() > end { return objects }
    objects.push(Object { place, kind })
    place += kind.width()
  }
}

// The objects are in the order that they're passed.
pub data Route { road: Road, objects: List<Object> }

pub fn plan(seed: Int) -> Route {
  claim every object in result.objects { object.place >= first_object }
  claim are_in_order(result.objects)

  var rng = random.new(seed), road = Road {}, place = lead_in
  var objects = plan_objects(edit rng, :open_road, first_object, lead_in)
  for zone in plan_zones(edit rng) {
    invariant are_in_order(objects)
    invariant every object in objects { object.place + object.kind.width() <= place }

    road.signs.push(Sign { place, zone })
    if zone is :trucks {
      road.trucks.push(Truck { place: place + truck_lead, wake: plan_wake(edit rng) })
    }

    objects.append(plan_objects(edit rng, zone, place, place + length(zone)))
    place += length(zone)
  }

  // The car stops short of the last sign, and every object has to have been passed by then.
  objects.retain(object => object.place + object.kind.width() <= place - run_out)
  Route { road, objects }
}

// The number is short, so that a player can note it down and drive that road again.
pub fn random_seed() -> Int { Random.below(100_000) }
