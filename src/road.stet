// The signs and the traffic along the road. A place on it is counted in columns from the start, and
// `traveled` is the place that's at the window's left edge.

// The window is never narrower than this.
pub const window_columns = 80

// The hand stays at this column of the window, and everything else goes by.
pub const wrist_column = 14

// In km/h.
pub type Speed = Int where 0 <= it <= 140

// What a sign announces.
pub table Zone | title: Str  | limit: Speed {
  open_road    | "OPEN ROAD" | 90
  village      | "VILLAGE"   | 50
  bends        | "BENDS"     | 70
  highway      | "HIGHWAY"   | 110
  trucks       | "TRUCKS"    | 90
  home         | "HOME"      | 0
}

pub const sign_width = 11

pub data Sign { place: Int, zone: Zone }

// The window's column for the sign's left edge.
pub fn Sign.column(self, traveled: Int) -> Int { @place - traveled }

pub const truck_width = 24
pub const wake_width = 28

// What a wake adds to the airspeed, in km/h.
pub type Gust = Int where -30 <= it <= 30

// `wake` has a gust for each column behind the truck, from left to right.
pub data Truck { place: Int, wake: [Gust; wake_width] }

// The window's column for the truck's tail. A truck is going our way, so it crosses the window at
// half the pace of a sign.
pub fn Truck.column(self, traveled: Int) -> Int { (@place - traveled).floor_div(2) }

// Returns none outside the wake.
pub fn Truck.gust_at(self, traveled: Int, column: Int) -> Gust? {
  @wake.get(column - (@column(traveled) - wake_width))
}

pub data Road { signs: List<Sign> = [], trucks: List<Truck> = [] }

// Returns the sign that the narrowest window shows any part of. It never shows two.
pub fn Road.sign_in_window(self, traveled: Int) -> Sign? {
  @signs.first_where(sign => -sign_width < sign.column(traveled) < window_columns)
}

// The wake fills the 28 columns that are just left of the truck's tail.
spec fn is_wrist_in_wake(truck: Truck, traveled: Int) -> Bool {
  1 <= truck.column(traveled) - wrist_column <= 28
}

// There's no gust in clean air, and in a wake it's the one in the wrist's own column.
pub spec fn is_gust_at_wrist(road: Road, traveled: Int, gust: Int) -> Bool {
  if road.trucks.all(truck => not is_wrist_in_wake(truck, traveled)) { return gust == 0 }
  road.trucks.any(truck => {
    is_wrist_in_wake(truck, traveled)
      and gust == truck.wake[28 - (truck.column(traveled) - wrist_column)]
  })
}

// The gust that the hand is in, or 0 in clean air.
pub fn Road.gust(self, traveled: Int) -> Gust {
  claim is_gust_at_wrist(self, traveled, result)

  for truck in @trucks {
    if truck.gust_at(traveled, wrist_column) is some(gust) { return gust }
  }

  0
}

test "a truck crosses the window at an even pace, and leaves it at the same one" {
  truck = Truck { place: 200, wake: [0; wake_width] }
  for traveled in 0..400 {
    expect truck.column(traveled + 2) == truck.column(traveled) - 1
  }
}

test "a wake is felt only behind its truck" {
  road = Road { trucks: [Truck { place: 200, wake: [-20; wake_width] }] }
  expect road.trucks[0].column(115) == 42 and road.trucks[0].column(170) == 15
  for traveled in 0..400 {
    expect road.gust(traveled) == if 115 <= traveled <= 170 { -20 } else { 0 }
  }
}
