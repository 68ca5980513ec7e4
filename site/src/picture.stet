// Draws a frame, from the ice up.
import browser
import gpu
import graphics { Fragment, Frame, Texture }
import shading { Rgb, Vec2, black, exp, rgb, smoothstep, transparent }
import ./camera { Camera }
import ./ice { Ice }
import ./impacts
import ./moon { Moon }
import ./openings
import ./ridges
import ./scene { Scene }
import ./sky

pub fn draw(canvas: HTMLCanvasElement, ice: Ice, moon: Moon, camera: Camera) {
  loads = gpu.Buffer.of(moon.sheet.loads())
  ice.update(loads)

  var frame = Frame.new(canvas)
  scene = Scene(camera, moon.tide(), frame.height)
  ground = draw_ground(edit frame, ice, moon, scene)
  frame.render_to_screen(black, (edit pass) => {
    pass.camera = camera.window()
    pass.fill(pixel => develop(under_sky(pixel, ground, scene)))
    impacts.draw_streaks(edit pass, moon.shower.meteors, scene)
  })
}

fn draw_ground(edit frame: Frame, ice: Ice, moon: Moon, scene: Scene) -> Texture {
  pieces = gpu.Buffer.of(ridges.pieces(moon.ledger))

  // Stains overlap many times over. They're blurry anyway, so a small picture of them is enough.
  stains = frame.render_to_texture(400, 256, transparent, (edit pass) => {
    pass.camera = scene.camera.window()
    ridges.draw_stains(edit pass, pieces, scene)
  })

  marks = frame.render_to_texture(frame.width, frame.height, transparent, (edit pass) => {
    pass.camera = scene.camera.window()
    openings.draw_gaps(edit pass, gpu.Buffer.of(openings.gaps(moon)), scene)
  })

  frame.render_to_texture(frame.width, frame.height, transparent, (edit pass) => {
    pass.camera = scene.camera.window()
    pass.fill(pixel => ice.color_at(pixel, pixel.sample(stains, pixel.uv).r, scene))
    impacts.draw_frost(edit pass, moon.shower.meteors, scene)
    ridges.draw(edit pass, pieces, scene)
    pass.fill_with_alpha(:alpha, pixel => openings.water(pixel.sample(marks, pixel.uv), scene))
    openings.draw_tips(edit pass, moon, scene)
    impacts.draw_flashes(edit pass, moon.shower.meteors, scene)
  })
}

// The ice gleams along the horizon, where it's seen edge on.
fn under_sky(pixel: Fragment, ground: Texture, scene: Scene) -> Rgb {
  depth = scene.camera.depth(pixel.position_2d())
  lit = pixel.sample(ground, pixel.uv).rgb() * scene.light.over_globe(pixel.uv)
  gleam = scene.light.on(rgb(0.7, 0.85, 1.05), Vec2.zero())
  color = lit.mix(gleam, exp(max(depth, 0) * -90))
  if depth > scene.pixel { return color }

  sky.color_at(pixel.position_2d(), scene).mix(color, smoothstep(-scene.pixel, scene.pixel, depth))
}

// Lets bright colors fade gently to white, as film does.
fn develop(color: Rgb) -> Rgb {
  color.map(amount => (1 - exp(max(amount, 0) * -2.1)).pow(1.45))
}
