import ./hand { Tilt }

fn hand_alone(flier: Hand) -> List<Text> {
  var scene = Picture.new(wrist_column + hand_width, scene_rows, grass)
  paint_hand(edit scene, flier)
  scene.lines().filter(line => not line.is_blank()).map(line => copy line[wrist_column..])
}

fn tilted(tilt: Tilt) -> Hand {
  var flier = Hand.new()
  flier.set_tilt(tilt)
  flier
}

test "the hand is drawn at its tilt" {
  expect hand_alone(tilted(0)) == ["  ▄▄█▀    ", "████████▄▄"]
  expect hand_alone(tilted(-3)) == ["  ▄ ▄▄    ", "█████▄▄   ", "   ▀▀▀▀█▄▄"]
}

test "each notch of tilt moves the fingers, and never the wrist" {
  tilt = each(-3..12)
  expect hand_alone(tilted(tilt)) != hand_alone(tilted(tilt + 1))
  expect tilted(tilt).underside(0) == Hand.new().underside(0)
}
