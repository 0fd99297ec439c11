// Finds a road of each layout, so that a test can drive them all.
import ./road { Sign }
import ./route

// All that the driver goes by: the signs, and where the trucks are.
pub data Layout { signs: List<Sign>, truck_places: List<Int> }

pub fn layout_of(seed: Int) -> Layout {
  planned = route.plan(seed)
  Layout { signs: planned.road.signs, truck_places: planned.road.trucks.map(truck => truck.place) }
}

// The three kinds of countryside come in 6 orders, and each comes before or after its truck.
const layout_count = 6 * 2 * 2 * 2

pub fn find_seed_of_each_layout() -> List<Int> {
  var seeds = List<Int>(), known = List<Layout>()
  for seed in 0..1_000 {
    if seeds.size == layout_count { break }
    layout = layout_of(seed)
    if known.has(layout) { continue }
    known.push(layout)
    seeds.push(seed)
  }

  seeds
}
