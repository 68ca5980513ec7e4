// How the flat sheet is shown as the top of a globe. A *place* is on the sheet. A *spot* is in the
// window, which is 1.0 high, and is measured from the middle of its top edge.
import shading { Camera2d, Quad, Vec2, sqrt, vec2 }
import ./lattice
import ./tide { Pull }

const horizon_y: F32 = 0.25

// This much more ice, in window heights, is squeezed in where the globe rolls away.
const roll: F32 = 0.26

// `aspect` is the window's width over its height, and `center` is the place in the middle of the
// ice that shows. The picture of the sheet is stretched by `pull`.
pub data Camera {
  aspect: F32 = 1.6,
  center: Vec2 = lattice.size / 2,
  zoom: F32 = 1,
  pull: Pull = Pull { axis: vec2(1, 0), strain: 0 },
}

pub fn Camera.window(self) -> Camera2d {
  Camera2d { top_left: vec2(@aspect / -2, 0), size: vec2(@aspect, 1) }
}

fn Camera.radius(self) -> F32 { 1.2 + @aspect * @aspect * 0.45 }

fn Camera.core(self) -> Vec2 { vec2(0, horizon_y + @radius()) }

// The middle of the ice that shows, once it's rolled out flat.
const flat_middle = vec2(0, (horizon_y - roll + 1) / 2)

// How much of the sheet one window height covers. It never shows the same ice twice.
pub fn Camera.scale(self) -> F32 {
  room = (lattice.size - 8) / vec2(@aspect * (1 + roll / @radius()), 1 + roll - horizon_y)
  min(room.x, room.y) / @zoom
}

// How far a spot is below the horizon. It's negative in the sky.
pub fn Camera.depth(self, spot: Vec2) -> F32 { @radius() - (spot - @core()).length() }

// How many times `way` a line from a spot goes before it dips under the horizon, and before it
// rises again. If it stays in the sky, the two are the same.
pub fn Camera.shares_under_horizon(self, from: Vec2, way: Vec2) -> (F32, F32) {
  deepest = (@core() - from).dot(way) / way.length_squared()
  depth = max(@depth(from + way * deepest), 0)
  half = sqrt(depth * (2 * @radius() - depth)) / way.length()
  (deepest - half, deepest + half)
}

// For a spot in the sky, this is the nearest place on the horizon.
pub fn Camera.place_at(self, spot: Vec2) -> Vec2 {
  depth = max(@depth(spot), 0)
  from_core = @radius() + roll - sqrt(depth * (depth + 2 * roll))
  flat = @core() + (spot - @core()).normalize_or_zero() * from_core
  stretched = (flat - flat_middle) * @scale()
  @center + stretched - @pull.on(stretched) / (1 + @pull.strain)
}

// The way from the globe's core to a place, if the ice were rolled out flat.
fn Camera.outward_to(self, place: Vec2) -> Vec2 {
  offset = lattice.way(@center, place)
  (offset + @pull.on(offset)) / @scale() + flat_middle - @core()
}

// Whether a place is more than `reach` over the horizon.
pub fn Camera.hides(self, place: Vec2, reach: F32) -> Bool {
  @outward_to(place).length() > @radius() + roll + reach / @scale()
}

// For a place that's over the horizon, this is the nearest spot on it.
pub fn Camera.spot_of(self, place: Vec2) -> Vec2 {
  outward = @outward_to(place)
  from_horizon = max(@radius() + roll - outward.length(), 0)
  depth = sqrt(from_horizon * from_horizon + roll * roll) - roll
  @core() + outward.normalize_or_zero() * (@radius() - depth)
}

// The shell is cut open out of sight, to lay it flat. A bond that crossed the cut would be drawn
// right across the window, so this is false near it, as it is over the horizon.
pub fn Camera.may_show(self, place: Vec2) -> Bool {
  from_cut = lattice.size / 2 - lattice.way(@center, place).abs()
  min(from_cut.x, from_cut.y) > 2.7 and not @hides(place, 2)
}

// A quad that covers all of the sheet that's within `reach` of a place.
pub fn Camera.quad_around(self, place: Vec2, reach: F32) -> Quad {
  Quad.square(@spot_of(place), if @hides(place, reach) { 0 } else { reach * 1.1 / @scale() })
}
