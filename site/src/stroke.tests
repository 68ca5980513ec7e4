import shading { vec2 }
import ./paths { ice_crossed, places_along }
import ./tide { Pull }

// It's anywhere in the window, or up to half of the window outside it.
data Corner { x: u8, y: u8 }

fn spot_of(corner: Corner, camera: Camera) -> Vec2 {
  vec2((F32(corner.x) / 128 - 0.999) * camera.aspect, F32(corner.y) / 128 - 0.499)
}

fn keeps_near(places: [Vec2], others: [Vec2]) -> Bool {
  places.chunks(10).all(chunk => others.any(other => (other - chunk[0]).length() < 0.5))
}

fn expect_to_follow(corners: [Corner], shape: u8, is_zoomed: Bool) {
  pull = Pull { axis: vec2(0.6, 0.8), strain: tide.strongest_strain }
  camera = Camera { aspect: 0.4 + F32(shape) / 80, zoom: if is_zoomed { 4 } else { 1 }, pull }
  path = corners.map(corner => spot_of(corner, camera))

  // A pointer that keeps still has a test of its own.
  if path.all(spot => spot == path[0]) { return }

  (all, crossed) = (along(path, camera, camera.aspect), ice_crossed(camera, path))
  strokes = all.filter(stroke => not stroke.is_empty()).map(stroke => places_along(stroke, 0.1))
  expect strokes.size == crossed.size
  for k, stroke in strokes {
    expect keeps_near(stroke, crossed[k]) and keeps_near(crossed[k], stroke)
  }

  // The first stroke carries on from the last event's, and the last may be carried on by the next.
  for (stroke, spot) in [(all[0], path[0]), (all[all.size - 1], path[path.size - 1])] {
    expect stroke.is_empty() == ice_crossed(camera, [spot, spot]).is_empty()
  }
}

test "in any window, each time over the ice is one stroke, within half a speck of the path" (
  corners: [Corner; 4],
  shape: u8,
  is_zoomed: Bool,
) {
  set_time_limit(5m)
  expect_to_follow(corners, shape, is_zoomed)
}

test "a long move that only clips a corner of the ice is a stroke too" {
  expect_to_follow([Corner { x: 9, y: 244 }, Corner { x: 102, y: 42 }], 227, false)
}

test "a short move is one piece, however many events it was merged from" {
  path = List.filled_by(17, k => vec2(0.2, 0.6) + F32(k) / 800)
  expect along(path, Camera {}, 1.6).map(stroke => stroke.size) == [2]
}

test "a drag down the window's first column of pixels is on the ice, and one past its last isn't" {
  camera = Camera { aspect: 1.599 }
  expect along([vec2(-0.7, 0.5), vec2(-0.8, 0.5), vec2(-0.8, 0.9)], camera, 1.6).size == 1
  outside = [vec2(0.9, 0.5), vec2(0.8, 0.5), vec2(0.8, 0.9)]
  expect along(outside, camera, 1.6).all(stroke => stroke.is_empty())
}

test "a pointer that keeps still works on nothing, and doesn't leave the ice" {
  path: List<Vec2> = each([], [vec2(0, 0.5), vec2(0, 0.5)])
  expect along(path, Camera {}, 1.6) == [[]]
}
