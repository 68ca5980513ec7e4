// Plain models of a pointer's path, for tests to share. They use none of the code that they check.
import shading { Vec2, vec2 }
import ./camera { Camera }
import ./lattice

// The corners of a path, and places between them that are at most `spacing` apart.
pub fn places_along(path: [Vec2], spacing: F32) -> List<Vec2> {
  var places: List<Vec2> = [path[0]]
  for k in 1..path.size {
    parts = ((path[k] - path[k - 1]).length() / spacing).to_int_clamped(0, 10_000) + 1
    for part in 1..=parts {
      places.push(path[k - 1].mix(path[k], F32(part) / F32(parts)))
    }
  }

  places
}

// A plain model, which tries the place on each side of the shell's joins.
pub fn distance_to_stroke(place: Vec2, from: Vec2, to: Vec2) -> F32 {
  var least: F32 = 1000
  for k in 0..9 {
    at = place + vec2(F32(k % 3 - 1), F32(k / 3 - 1)) * lattice.size
    share = if from == to { 0 } else { (at - from).dot(to - from) / (to - from).length_squared() }
    least = min(least, (at - from.mix(to, share.clamp(0, 1))).length())
  }

  least
}

pub fn distance_to_path(place: Vec2, path: [Vec2]) -> F32 {
  distances = List.filled_by(path.size - 1, k => distance_to_stroke(place, path[k], path[k + 1]))
  distances.min() else panic("a path has two places")
}

// A plain model, which creeps along a path of spots. Each time that it's over ice in the window, it
// lists the places that it passes, about a tenth of a speck apart.
pub fn ice_crossed(camera: Camera, path: [Vec2]) -> List<List<Vec2>> {
  var crossed = List<List<Vec2>>(), was_on_ice = false
  for k in 1..path.size {
    parts = ((path[k] - path[k - 1]).length() * 100_000).to_int_clamped(1, 10_000_000)
    for part in 0..=parts {
      spot = path[k - 1].mix(path[k], F32(part) / F32(parts))
      is_on_ice = camera.depth(spot) >= 0 and spot.y < 1 and spot.x.abs() < camera.aspect / 2
      if is_on_ice and not was_on_ice { crossed.push([camera.place_at(spot)]) }
      was_on_ice = is_on_ice
      if not is_on_ice { continue }

      edit places = crossed[crossed.size - 1]
      place = camera.place_at(spot)
      if (place - places[places.size - 1]).length() > 0.1 { places.push(place) }
    }
  }

  crossed
}
