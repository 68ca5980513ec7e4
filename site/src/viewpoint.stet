// Where the viewer has taken the camera. Meteors and nicks are placed from it, and a crack's course
// turns on the last bit of its place. So a view that's come back to has to be the very same one.
import shading { Vec2 }
import vectors
import ./camera { Camera }
import ./lattice
import ./tide { Pull }

const most_zoom = 6

// The spot where a run of moves has got to, and the camera that it began with.
data Grip { spot: Vec2, start: Camera }

// `center` and `zoom` are much finer than the camera's, so their rounding errors never reach it.
pub type Viewpoint {
  pub readonly camera: Camera,
  center: vectors.Vec2<F64>,
  zoom: F64,
  grip: Grip? = none,
}

pub fn Viewpoint.new() -> Viewpoint {
  camera = Camera {}
  Viewpoint { camera, center: camera.center.to_f64(), zoom: F64(camera.zoom) }
}

pub fn Viewpoint.fit(edit self, aspect: F32, pull: Pull) {
  @camera = Camera { ..@camera, aspect, pull }
}

// Zooms by a factor, and rolls the globe so that the ice that was at one spot comes to another.
// During Rewind, a move that carries on from the last one is measured under the same pull. It can
// then undo that one, though Time has been moved in between.
pub fn Viewpoint.follow(edit self, from: Vec2, to: Vec2, factor: F64, is_rewound: Bool = false) {
  zoom = (@zoom * factor).clamp(1, most_zoom)
  if from == to and zoom == @zoom { return }

  start = if is_rewound and @grip is some(grip) and grip.spot == from {
    grip.start
  } else {
    @camera
  }

  held = @way_to(from, start.pull)
  @zoom = zoom
  moved = @center + (held - @way_to(to, start.pull))

  // Each place on the shell has just one name.
  @center.x = moved.x.floor_mod(lattice.columns)
  @center.y = moved.y.floor_mod(lattice.rows)
  @camera = Camera { ..@camera, center: @center.to_f32(), zoom: F32(@zoom) }

  is_undone = @camera.center == start.center and @camera.zoom == start.zoom
  @grip = if is_rewound and not is_undone { Grip { spot: to, start } } else { none }
}

// The way from the center to the ice at a spot. It doesn't depend on where the center is.
fn Viewpoint.way_to(self, spot: Vec2, pull: Pull) -> vectors.Vec2<F64> {
  Camera { ..@camera, center: Vec2.zero(), zoom: F32(@zoom), pull }.place_at(spot).to_f64()
}
