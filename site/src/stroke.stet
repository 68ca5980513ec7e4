// The ice that a drag passes over. Only what's under the horizon and within the window counts.
import shading { Vec2 }
import ./camera { Camera }

// A straight move in the window is a curve on the sheet. So a path is looked at this often, in
// window heights, and a stroke keeps within this many specks of it.
const stride: F32 = 0.005
const slack: F32 = 0.25

// The strokes of a pointer that goes straight from each spot to the next. A stroke goes straight
// from each of its places to the next, and may have none. Between one stroke and the next, the
// pointer was off the ice. `aspect` is the window's own, since the camera's has been rounded to the
// picture's pixels.
pub fn along(path: [Vec2], camera: Camera, aspect: F32) -> List<List<Vec2>> {
  var strokes: List<List<Vec2>> = [[]]
  for k in 1..path.size {
    (from, to) = (path[k - 1], path[k])
    if from == to { continue }

    (comes, goes) = shares_on_ice(from, to - from, camera, aspect)
    if comes > 0 { strokes.push([]) }
    if comes < goes {
      places = places_between(from.mix(to, comes), from.mix(to, goes), camera)
      strokes[strokes.size - 1].extend(places)
    }

    if goes < 1 { strokes.push([]) }
  }

  strokes.map(places => corners_of(places))
}

// The shares of a straight move at which it comes onto the ice and goes off it. If it misses the
// ice, the first isn't less than the second.
fn shares_on_ice(from: Vec2, way: Vec2, camera: Camera, aspect: F32) -> (F32, F32) {
  var comes: F32 = 0, goes: F32 = 1
  across = shares_between(from.x, way.x, aspect / -2, aspect / 2)
  down = shares_between(from.y, way.y, 0, 1)
  for (first, last) in [across, down, camera.shares_under_horizon(from, way)] {
    (comes, goes) = (max(comes, first), min(goes, last))
  }

  (comes, goes)
}

fn shares_between(from: F32, way: F32, low: F32, high: F32) -> (F32, F32) {
  if way == 0 {
    return if low <= from < high { (0, 1) } else { (1, 0) }
  }

  (at_low, at_high) = ((low - from) / way, (high - from) / way)
  (min(at_low, at_high), max(at_low, at_high))
}

fn places_between(from: Vec2, to: Vec2, camera: Camera) -> List<Vec2> {
  strides = ((to - from).length() / stride).to_int_clamped() + 1
  List.filled_by(strides + 1, k => camera.place_at(from.mix(to, F32(k) / F32(strides))))
}

// Leaves out the places that a straight line passes anyway, since each piece of a thaw has to look
// at every ridge.
fn corners_of(places: [Vec2]) -> List<Vec2> {
  if places.is_empty() { return [] }

  var corners: List<Vec2> = [places[0]], start = 0
  for end in 2..places.size {
    if places[start..end].all(place => is_near(place, places[start], places[end])) { continue }
    start = end - 1
    corners.push(places[start])
  }

  corners + [places[places.size - 1]]
}

fn is_near(place: Vec2, from: Vec2, to: Vec2) -> Bool {
  share = (place - from).dot(to - from) / max((to - from).length_squared(), 1e-9)
  (place - from.mix(to, share.clamp(0, 1))).length() <= slack
}
