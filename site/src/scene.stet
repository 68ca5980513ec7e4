// What every shader knows about the frame that's being drawn.
import graphics { Fragment }
import shading { Quad, Vec2, smoothstep }
import ./camera { Camera }
import ./lattice
import ./light { Light }
import ./seam { Seam }
import ./tide { Tide }

// `pixel` is the size of one pixel, in window heights.
pub data Scene { camera: Camera, tide: Tide, light: Light, pixel: F32 }

pub fn Scene.new(camera: Camera, tide: Tide, rows_of_pixels: Int) -> Scene {
  Scene { camera, tide, light: Light(tide), pixel: 1 / F32(rows_of_pixels) }
}

// How much of a pixel is inside a shape on the sheet, if its center is `distance` outside it.
pub fn Scene.cover(self, distance: F32) -> F32 {
  blur = @pixel * @camera.scale() * 0.8
  smoothstep(blur, -blur, distance)
}

pub fn Scene.place_of(self, pixel: Fragment) -> Vec2 { @camera.place_at(pixel.position_2d()) }

pub fn Scene.way_from(self, place: Vec2, pixel: Fragment) -> Vec2 {
  lattice.way(place, @place_of(pixel))
}

// A quad that covers all of the sheet that's within `reach` of a seam.
pub fn Scene.quad_along(self, seam: Seam, reach: F32) -> Quad {
  @camera.quad_around(seam.middle(), seam.length() / 2 + reach)
}
