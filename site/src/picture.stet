// Draws a frame, from the ice up.
import browser
import gpu
import graphics { Frame, RenderPass }
import shading { Rgb, black, exp, transparent }
import ./camera { Camera }
import ./ice { Ice }
import ./moon { Moon }
import ./scene { Scene }

pub fn draw(canvas: HTMLCanvasElement, ice: Ice, moon: Moon, camera: Camera) {
  loads = gpu.Buffer.of(moon.sheet.loads())
  ice.update(loads)

  var frame = Frame.new(canvas)
  scene = Scene(camera, moon.tide(), frame.height)
  ground = frame.render_to_texture(frame.width, frame.height, transparent, (edit pass) => {
    pass.camera = camera.window()
    pass.fill(pixel => ice.color_at(pixel, scene))
  })

  frame.render_to_screen(black, (edit pass) => {
    pass.camera = camera.window()
    pass.fill(pixel => {
      color = pixel.sample(ground, pixel.uv).rgb()
      develop(if camera.depth(pixel.position_2d()) > 0 { color } else { black })
    })
  })
}

// Lets bright colors fade gently to white, as film does.
fn develop(color: Rgb) -> Rgb {
  color.map(amount => (1 - exp(max(amount, 0) * -1.8)).pow(1.3))
}
