test "a place is drawn at the spot that points to it, in any window" (x: u8, y: u8) {
  pull = Pull { axis: vec2(0.6, 0.8), strain: tide.strongest_strain }
  camera = Camera { aspect: each(0.4, 1.6, 3.6), zoom: each(1, 4), center: vec2(3, 97), pull }
  spot = camera.window().top_left + camera.window().size * vec2(F32(x), F32(y)) / 255
  if camera.depth(spot) > 0 {
    expect (camera.spot_of(camera.place_at(spot)) - spot).length() < 0.0005
  }
}

expect Camera {}.depth(vec2(0, 0.1)) < 0 < Camera {}.depth(vec2(0, 0.3))

test "nothing is drawn for a place that's well over the horizon" {
  camera = Camera { zoom: 4 }
  expect camera.quad_around(camera.center - vec2(0, 30), 3).across == Vec2.zero()
  expect camera.quad_around(camera.place_at(vec2(0, 0)) - vec2(0, 2), 3).across.x > 0
}
