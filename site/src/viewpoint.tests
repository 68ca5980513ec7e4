import shading { vec2 }

const strong_pull = Pull { axis: vec2(0.6, 0.8), strain: tide.strongest_strain }

test "the ice that's held stays under the pointer, and the zoom stays within its limits" {
  (factor, zoom) = each((0.0, F32(1)), (2, 2), (100, 6))
  var viewer = Viewpoint()
  held = viewer.camera.place_at(vec2(0.3, 0.6))
  viewer.follow(vec2(0.3, 0.6), vec2(-0.2, 0.8), factor)
  expect viewer.camera.zoom == zoom
    and (viewer.camera.spot_of(held) - vec2(-0.2, 0.8)).length() < 0.001
}

// A roll from one spot to another, with a zoom inward by up to 40%.
data Move { from: (u8, u8), to: (u8, u8), inward: u8 }

fn spot_in_window(at: (u8, u8)) -> Vec2 { vec2(F32(at.0) / 160 - 0.8, F32(at.1) / 255) }

fn make(edit viewer: Viewpoint, move: Move, is_undone: Bool = false) {
  (from, to) = (spot_in_window(move.from), spot_in_window(move.to))
  power = F64(move.inward) / 760
  if is_undone {
    viewer.follow(to, from, (-power).exp())
  } else {
    viewer.follow(from, to, power.exp())
  }
}

// The moon's course turns on the last bit of each place that it's given.
test "moves that are undone bring back the very same view" (start: Move?, moves: [Move; 4]) {
  var viewer = Viewpoint()
  viewer.fit(1.6, strong_pull)
  if start is some(move) { make(edit viewer, move) }
  before = viewer.camera
  for move in moves { make(edit viewer, move) }
  for move in reverse moves { make(edit viewer, move, is_undone: true) }
  expect viewer.camera == before
}

test "a zoom that can go no further changes nothing" (start: Move, at: (u8, u8), is_inward: Bool) {
  var viewer = Viewpoint()
  make(edit viewer, start)
  viewer.follow(vec2(0, 0.5), vec2(0, 0.5), if is_inward { 100 } else { 0 })
  before = viewer.camera
  viewer.follow(spot_in_window(at), spot_in_window(at), if is_inward { 1.25 } else { 0.8 })
  expect viewer.camera == before
}

test "during Rewind, a zoom is undone at its spot though the pull has changed" (at: (u8, u8)) {
  var viewer = Viewpoint()
  spot = spot_in_window(at)
  viewer.follow_in_rewind(spot, spot, 2)
  viewer.fit(1.6, strong_pull)
  viewer.follow_in_rewind(spot, spot, 0.5)
  expect viewer.camera == Camera { pull: strong_pull }
}

test "during Rewind, zooms that came to nothing have no say in where a later one leads" {
  factors: List<F64> = each([0.8], [2, 0.5])
  spot = vec2(0.4, 0.7)
  var plain = Viewpoint(), meddled = Viewpoint()
  for factor in factors { meddled.follow_in_rewind(spot, spot, factor) }
  plain.fit(1.6, strong_pull)
  meddled.fit(1.6, strong_pull)
  plain.follow_in_rewind(spot, spot, 2)
  meddled.follow_in_rewind(spot, spot, 2)
  expect meddled.camera == plain.camera
}
