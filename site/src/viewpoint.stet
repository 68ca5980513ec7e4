// Where the viewer has taken the camera. Meteors and nicks are placed from it, and a crack's course
// turns on the last bit of its place. So a view that's come back to has to be the very same one.
import shading { Vec2 }
import vectors
import ./camera { Camera }
import ./lattice
import ./tide { Pull }

const most_zoom = 6

// The spot where a run of moves during Rewind has got to, and the camera that it began with.
data Grip { spot: Vec2, start: Camera }

// `center` and `zoom` are much finer than the camera's, so their rounding errors never reach it.
pub type Viewpoint {
  pub readonly camera: Camera,
  center: vectors.Vec2<F64>,
  zoom: F64,
  grip: Grip? = none,
}

pub fn Viewpoint.new() -> Viewpoint {
  camera = Camera {}
  Viewpoint { camera, center: camera.center.to_f64(), zoom: F64(camera.zoom) }
}

pub fn Viewpoint.fit(edit self, aspect: F32, pull: Pull) {
  @camera = Camera { ..@camera, aspect, pull }
}

// Zooms by a factor, and rolls the globe so that the ice that was at one spot comes to another.
pub fn Viewpoint.follow(edit self, from: Vec2, to: Vec2, factor: F64) {
  if not @is_moved_by(from, to, factor) { return }
  @move(from, to, factor, @camera.pull)
  @grip = none
}

// The same, during Rewind. The tide stretches the picture differently at each stop, so a zoom out
// wouldn't undo a zoom in if Time had been moved in between. So each move that carries on from the
// last one is measured under the pull that the first of them had.
pub fn Viewpoint.follow_in_rewind(edit self, from: Vec2, to: Vec2, factor: F64) {
  if not @is_moved_by(from, to, factor) { return }
  start = if @grip is some(grip) and grip.spot == from { grip.start } else { @camera }
  @move(from, to, factor, start.pull)

  // Moves that have come to nothing are forgotten, so that they have no say in a later one.
  is_back_at_start = @camera.center == start.center and @camera.zoom == start.zoom
  @grip = if is_back_at_start { none } else { Grip { spot: to, start } }
}

fn Viewpoint.zoom_after(self, factor: F64) -> F64 { (@zoom * factor).clamp(1, most_zoom) }

fn Viewpoint.is_moved_by(self, from: Vec2, to: Vec2, factor: F64) -> Bool {
  from != to or @zoom_after(factor) != @zoom
}

fn Viewpoint.move(edit self, from: Vec2, to: Vec2, factor: F64, pull: Pull) {
  held = @way_to(from, pull)
  @zoom = @zoom_after(factor)
  @center = wrapped(@center + (held - @way_to(to, pull)))
  @camera = Camera { ..@camera, center: @center.to_f32(), zoom: F32(@zoom) }
}

// Each place on the shell has just one name.
fn wrapped(take place: vectors.Vec2<F64>) -> vectors.Vec2<F64> {
  place.x = place.x.floor_mod(lattice.columns)
  place.y = place.y.floor_mod(lattice.rows)
  place
}

// The way from the center to the ice at a spot. It doesn't depend on where the center is.
fn Viewpoint.way_to(self, spot: Vec2, pull: Pull) -> vectors.Vec2<F64> {
  Camera { ..@camera, center: Vec2.zero(), zoom: F32(@zoom), pull }.place_at(spot).to_f64()
}
