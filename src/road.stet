// What stands along the road. A place on it is counted in columns from the start, and `traveled`
// is the place that's at the window's left edge.

// The window is never narrower than this.
pub const window_columns = 80

// In km/h.
pub type Speed = Int where 0 <= it <= 110

// What a sign announces.
pub table Zone | title: Str  | limit: Speed {
  fields       | "OPEN ROAD" | 90
  village      | "VILLAGE"   | 50
  woods        | "BENDS"     | 70
  highway      | "HIGHWAY"   | 110
  home         | "HOME"      | 0
}

pub const sign_width = 11

pub data Sign { place: Int, zone: Zone }

// The window's column for the sign's left edge.
pub fn Sign.column(self, traveled: Int) -> Int { @place - traveled }

pub data Road { signs: List<Sign> }
