// The trace: a dotted line along the ridges and open cracks that some dropped days had added.
import gpu
import graphics { RenderPass }
import shading { Vec2, rgb }
import ./moon { Moon }
import ./scene { Scene }
import ./seam { Seam }

const spacing: F32 = 0.9

// The dots for all that has frozen since a step, or has opened since and is still open.
pub fn added_since(step: Int, moon: Moon) -> List<Vec2> {
  frozen = moon.ledger.ridges.filter(speck => speck.frozen_at > step)
  opened =
    moon.open_ends().flat_map(end => end.openings.filter(opening => opening.opened_at > step))
  frozen.flat_map(speck => dots_on(speck.seam)) + opened.flat_map(opening => dots_on(opening.seam))
}

// They're spaced along the crack's whole path, since most seams are shorter than the spacing.
fn dots_on(seam: Seam) -> List<Vec2> {
  var dots = List<Vec2>(), distance = (seam.along / spacing).ceil() * spacing - seam.along
  while distance < seam.length() {
    dots.push(seam.from + (seam.to - seam.from).normalize_or_zero() * distance)
    distance += spacing
  }

  dots
}

// Nothing on the moon has this color. It takes no light, so the eclipse doesn't dim it.
const magenta = rgb(1.2, 0.01, 0.8)

pub fn draw(edit pass: RenderPass, all: [Vec2], brightness: F32, scene: Scene) {
  // A dot grows less than the ice does as the viewer zooms in, so the line stays thin.
  radius = 0.26 / scene.camera.zoom.sqrt()
  pass.draw_quads(
    gpu.Buffer.of(all),
    :alpha,
    dot => scene.camera.quad_around(dot, radius * 2),
    (pixel, dot) => {
      (magenta * brightness).with_alpha(scene.cover(scene.way_from(dot, pixel).length() - radius))
    },
  )
}
