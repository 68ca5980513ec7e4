// Draws the trace.
import gpu
import graphics { RenderPass }
import shading { Vec2, rgb }
import ./scene { Scene }

// Nothing on the moon has this color. It takes no light, so the eclipse doesn't dim it.
const magenta = rgb(1.2, 0.01, 0.8)

pub fn draw(edit pass: RenderPass, trace: [Vec2], brightness: F32, scene: Scene) {
  // A dot grows less than the ice does as the viewer zooms in, so the line stays thin.
  radius = 0.26 / scene.camera.zoom.sqrt()
  pass.draw_quads(
    gpu.Buffer.of(trace),
    :alpha,
    dot => scene.camera.quad_around(dot, radius * 2),
    (pixel, dot) => {
      (magenta * brightness).with_alpha(scene.cover(scene.way_from(dot, pixel).length() - radius))
    },
  )
}
