test "a place is drawn at the spot that points to it, in any window" (x: u8, y: u8) {
  pull = Pull { axis: vec2(0.6, 0.8), strain: tide.strongest_strain }
  camera = Camera { aspect: each(0.4, 1.6, 3.6), zoom: each(1, 4), center: vec2(3, 97), pull }
  spot = camera.window().top_left + camera.window().size * vec2(F32(x), F32(y)) / 255
  if camera.depth(spot) > 0 {
    expect (camera.spot_of(camera.place_at(spot)) - spot).length() < 0.0005
  }
}

expect Camera {}.depth(vec2(0, 0.1)) < 0 < Camera {}.depth(vec2(0, 0.3))

test "the ice that's held stays under the pointer, and the zoom stays within its limits" {
  (factor, zoom) = each((F32(0), F32(1)), (2, 2), (100, 6))
  var camera = Camera {}
  held = camera.place_at(vec2(0.3, 0.6))
  camera.follow(vec2(0.3, 0.6), vec2(-0.2, 0.8), factor)
  expect camera.zoom == zoom and (camera.spot_of(held) - vec2(-0.2, 0.8)).length() < 0.001
}

test "nothing is drawn for a place that's well over the horizon" {
  camera = Camera { zoom: 4 }
  expect camera.quad_around(camera.center - vec2(0, 30), 3).across == Vec2.zero()
  expect camera.quad_around(camera.place_at(vec2(0, 0)) - vec2(0, 2), 3).across.x > 0
}

// A roll from one spot to another, with a zoom inward by up to 40%.
data Move { from: (u8, u8), to: (u8, u8), inward: u8 }

fn spot_in_window(at: (u8, u8)) -> Vec2 { vec2(F32(at.0) / 160 - 0.8, F32(at.1) / 255) }

fn make(edit camera: Camera, move: Move, is_undone: Bool = false) {
  (from, to) = (spot_in_window(move.from), spot_in_window(move.to))
  power = F64(move.inward) / 760
  if is_undone {
    camera.follow(to, from, F32((-power).exp()))
  } else {
    camera.follow(from, to, F32(power.exp()))
  }
}

// The moon's course turns on the last bit of each place that it's given.
test "moves that are undone bring back the very same view" (start: Move?, moves: [Move; 4]) {
  var camera = Camera { pull: Pull { axis: vec2(0.6, 0.8), strain: tide.strongest_strain } }
  if start is some(move) { make(edit camera, move) }
  before = camera
  for move in moves { make(edit camera, move) }
  for move in reverse moves { make(edit camera, move, is_undone: true) }
  expect camera == before
}

test "a zoom that can go no further changes nothing" (start: Move, at: (u8, u8), is_inward: Bool) {
  var camera = Camera {}
  make(edit camera, start)
  camera.follow(vec2(0, 0.5), vec2(0, 0.5), if is_inward { 100 } else { 0 })
  before = camera
  camera.follow(spot_in_window(at), spot_in_window(at), if is_inward { 1.25 } else { 0.8 })
  expect camera == before
}
