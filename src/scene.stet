// Paints the view through the side window. The car drives to the right.
import ./car
import ./hand { Hand, hand_width }
import ./picture { Art, Color, Picture }
import ./road { Sign, Zone, sign_width }
import ./trip { Trip }

// From the top: the sky, the verge and the next lane.
const sky_rows = 15
const verge_rows = 3
const lane_rows = 2
pub const scene_rows = sky_rows + verge_rows + lane_rows

const wrist_column = 14

const sky: [Color; sky_rows] = [25, 25, 25, 32, 32, 32, 32, 74, 74, 74, 74, 117, 117, 117, 117]
const grass: Color = 70
const asphalt: Color = 239
const white: Color = 231
const steel: Color = 250
const skin: Color = 216
const sleeve: Color = 161

const hand_art: Art = [
  "    hh    ",  // the thumb
  "  hhh     ",
  "hhhhhhhh  ",
  "hhhhhhhhhh",
]

pub fn paint(trip: Trip, columns: Size) -> Picture {
  var scene = Picture.new(columns, scene_rows, grass)
  for row, color in sky { scene.fill(0, row, columns, color) }
  traveled = trip.car.traveled()
  paint_lane(edit scene, trip.car.steps)
  for sign in trip.road.signs { paint_sign(edit scene, sign, traveled) }
  paint_arm(edit scene, trip.hand)
  paint_hand(edit scene, trip.hand)
  scene
}

// The pixel that has this many others between it and the horizon.
fn above_horizon(pixels: Int) -> Int { 2 * sky_rows - 1 - pixels }

// The markings are the nearest thing in view, so they rush by at three times the scenery's pace.
fn paint_lane(edit scene: Picture, steps: Int) {
  for row in scene_rows - lane_rows..scene_rows { scene.fill(0, row, scene.columns, asphalt) }
  shift = 3 * steps / car.steps_per_column
  for column in 0..scene.columns {
    if (column + shift) % 20 < 8 { scene.write(column, scene_rows - 1, "─", white) }
  }
}

// Returns the colors of a sign's letters and of its board.
table sign_colors(zone: Zone) -> (Color, Color) {
  :village or :home => (160, white)
  :woods            => (16, 220)
  :fields           => (white, 22)
  :highway          => (white, 20)
}

fn paint_sign(edit scene: Picture, sign: Sign, traveled: Int) {
  left = sign.column(traveled)
  (ink, board) = sign_colors(sign.zone)
  for down, line in [
    copy sign.zone.title,
    if sign.zone is :home { "STOP" } else { "{sign.zone.limit}" },
  ] {
    scene.fill(left, sky_rows + down, sign_width, board)
    scene.write(left + (sign_width - line.size) / 2, sky_rows + down, line, ink)
  }

  scene.write(left + 2, sky_rows + 2, "│     │", steel)
}

// The arm reaches up from the left end of the horizon, so it never hides what's still to come.
fn paint_arm(edit scene: Picture, flier: Hand) {
  wrist = flier.underside(0)
  for column in 0..wrist_column {
    is_sleeve = column < wrist_column - 5
    low = wrist * column / wrist_column - (if is_sleeve { 1 } else { 0 })
    high = wrist * (column + 1) / wrist_column + (if is_sleeve { 2 } else { 1 })
    for pixels in low..=high {
      scene.plot(column, above_horizon(pixels), if is_sleeve { sleeve } else { skin })
    }
  }
}

fn paint_hand(edit scene: Picture, flier: Hand) {
  for x in 0..hand_width {
    scene.stamp_column(wrist_column + x, above_horizon(flier.underside(x)), hand_art, x)
  }
}
