// Paints the view through the side window. The car drives to the right.
import ./car
import ./hand { Hand, hand_width }
import ./picture { Art, Color, Picture }
import ./road { Sign, Truck, Zone, sign_width, wake_width, wrist_column }
import ./scenery { Object }
import ./score { Target }
import ./trip { Trip }

// From the top: the sky, the verge and the next lane.
const sky_rows = 15
const verge_rows = 3
const lane_rows = 2
pub const scene_rows = sky_rows + verge_rows + lane_rows

const sky: [Color; sky_rows] = [25, 25, 25, 32, 32, 32, 32, 74, 74, 74, 74, 117, 117, 117, 117]
const cloud: Color = 153
const hills: Color = 110
const grass: Color = 70
const asphalt: Color = 239
const white: Color = 231
const steel: Color = 250
const turbulence: Color = 17  // dark, since with 16 colors anything pale can be the sky's color
const skin: Color = 216
const sleeve: Color = 161

const hand_art: Art = [
  "    hh    ",  // the thumb
  "  hhh     ",
  "hhhhhhhhhh",
  "hhhhhhhhhh",
]

const truck_art: Art = [
  "wwwwwwwwwwwwwwwww       ",
  "wwwwwwwwwwwwwwwww rrrr  ",
  "wrrrrrrrrrrrrrrrw rrccc ",
  "wwwwwwwwwwwwwwwww rrcccr",
  "wwwwwwwwwwwwwwwww rrrrrr",
  "lllllllllllllllllllrrrrl",
  " kkk kkk     kkk   kkk  ",
  " kkk kkk     kkk   kkk  ",
]

pub fn paint(trip: Trip, columns: Size) -> Picture {
  var scene = Picture.new(columns, scene_rows, grass)
  traveled = trip.car.traveled()
  paint_distance(edit scene, traveled)
  paint_lane(edit scene, trip.car.steps)

  // Signs go over the wakes, so that they can always be read.
  for truck in trip.road.trucks { paint_wake(edit scene, truck, traveled, trip.car.ticks) }
  for sign in trip.road.signs { paint_sign(edit scene, sign, traveled) }
  for truck in trip.road.trucks {
    scene.stamp(truck.column(traveled), 2 * scene_rows - 2, truck_art)
  }

  for target in trip.card.targets { paint_object(edit scene, target.object, traveled) }

  paint_arm(edit scene, trip.hand)
  paint_hand(edit scene, trip.hand)
  for target in trip.card.targets { paint_mark(edit scene, target, traveled) }
  scene
}

// The pixel that has this many others between it and the horizon.
fn above_horizon(pixels: Int) -> Int { 2 * sky_rows - 1 - pixels }

// The clouds and the hills drift by slowly. They're only backdrop, so they can't be hit.
fn paint_distance(edit scene: Picture, traveled: Int) {
  for row, color in sky { scene.fill(0, row, scene.columns, color) }

  for column in 0..scene.columns {
    (cloud_number, x) = ((column + traveled / 12) / 37, (column + traveled / 12) % 37)
    (row, width) = (1 + cloud_number * 3 % 5, 9 + cloud_number * 5 % 7)
    if 3 <= x < width - 2 { scene.fill(column, row, 1, cloud) }
    if x < width { scene.fill(column, row + 1, 1, cloud) }

    far = F64(column + traveled / 5)
    hill_rows = (2.5 + 1.4 * (far / 15.0).sin() + 0.6 * (far / 7.0).sin()).to_int_clamped(0, 4)
    for up in 1..=hill_rows { scene.fill(column, sky_rows - up, 1, hills) }
  }
}

// The markings are the nearest thing in view, so they rush by at three times the scenery's pace.
fn paint_lane(edit scene: Picture, steps: Int) {
  for row in scene_rows - lane_rows..scene_rows { scene.fill(0, row, scene.columns, asphalt) }
  shift = 3 * steps / car.steps_per_column
  for column in 0..scene.columns {
    if (column + shift) % 20 < 8 { scene.write(column, scene_rows - 1, "─", white) }
  }
}

// Returns the colors of a sign's letters and of its board.
table sign_colors(zone: Zone) -> (Color, Color) {
  :village or :home => (160, white)
  :bends or :trucks => (16, 220)
  :open_road        => (white, 22)
  :highway          => (white, 20)
}

fn paint_sign(edit scene: Picture, sign: Sign, traveled: Int) {
  left = sign.column(traveled)
  (ink, board) = sign_colors(sign.zone)
  for down, line in [
    copy sign.zone.title,
    if sign.zone is :home { "STOP" } else { "{sign.zone.limit}" },
  ] {
    scene.fill(left, sky_rows + down, sign_width, board)
    scene.write(left + (sign_width - line.size) / 2, sky_rows + down, line, ink)
  }

  scene.write(left + 2, sky_rows + 2, "│     │", steel)
}

// Each column of the wake shows whether it's a blast or a lull, in marks that churn upward.
fn paint_wake(edit scene: Picture, truck: Truck, traveled: Int, ticks: Int) {
  left = truck.column(traveled) - wake_width
  for x, gust in truck.wake {
    (mark, spacing) = if gust > 0 { ("≈", 3) } else { ("·", 5) }
    for row in 0..scene_rows - 1 {
      if (row + 2 * x + ticks / 4) % spacing == 0 { scene.write(left + x, row, mark, turbulence) }
    }
  }
}

fn paint_object(edit scene: Picture, object: Object, traveled: Int) {
  left = object.place - traveled
  if -object.kind.width() < left < scene.columns {
    scene.stamp(left, above_horizon(0), object.kind.art())
  }
}

// Once an object is scored, its points ride along above it. A touch shows at once.
fn paint_mark(edit scene: Picture, target: Target, traveled: Int) {
  (text, ink, backdrop): (Text, Color, Color) = match target.mark {
    :passing(rows) | :scored(rows) if rows < 0 => (" bump ", white, 160)
    :scored(0) => (" +{target.mark.points()}! ", 16, 220)
    :scored(_) if target.mark.points() > 0 => (" +{target.mark.points()} ", 16, white)
    :scored(_) => (" far ", white, 244)
    :ahead | :passing(_) => return
  }

  kind = target.object.kind
  left = target.object.place - traveled + (kind.width() - text.size) / 2
  scene.label(left, sky_rows - 1 - kind.art().size.ceil_div(2), text, ink, backdrop)
}

// The arm reaches up from the left end of the horizon, so it hides no sign, and nothing that's
// still to come.
fn paint_arm(edit scene: Picture, flier: Hand) {
  wrist = flier.underside(0)
  for column in 0..wrist_column {
    is_sleeve = column < wrist_column - 5
    low = wrist * column / wrist_column
    high = wrist * (column + 1) / wrist_column + (if is_sleeve { 3 } else { 1 })
    for pixels in low..=high {
      scene.plot(column, above_horizon(pixels), if is_sleeve { sleeve } else { skin })
    }
  }
}

fn paint_hand(edit scene: Picture, flier: Hand) {
  for x in 0..hand_width {
    scene.stamp_column(wrist_column + x, above_horizon(flier.underside(x)), hand_art, x)
  }
}
