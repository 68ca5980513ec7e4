// Draws a frame, from the ice up.
import browser
import gpu
import graphics { Fragment, Frame, Texture }
import shading { Rgb, Vec2, black, exp, rgb, smoothstep, transparent }
import ./camera { Camera }
import ./geysers
import ./ice { Ice }
import ./impacts
import ./moon { Moon }
import ./openings
import ./piece { pieces }
import ./ridges
import ./scene { Scene }
import ./seam { RidgeId }
import ./sky
import ./trace_picture
import ./web { Web }

// What's made once, and kept on the GPU.
pub type Painter { ice: Ice, web: Web }

pub fn Painter.new() -> Painter { Painter { ice: Ice(), web: Web() } }

pub fn Painter.draw(
  self,
  canvas: HTMLCanvasElement,
  moon: Moon,
  trace: [Vec2],
  lit: RidgeId?,
  camera: Camera,
  shows_bonds: Bool,
) {
  var frame = Frame.new(canvas)
  scene = Scene(camera, moon.tide(), frame.height)
  ground = @draw_ground(edit frame, moon, trace, lit, scene, shows_bonds)
  frame.render_to_screen(black, (edit pass) => {
    pass.camera = camera.window()
    pass.fill(pixel => develop(under_sky(pixel, ground, scene)))
    if not shows_bonds { geysers.draw(edit pass, moon, scene) }
    impacts.draw_streaks(edit pass, moon.shower.meteors, scene)
  })
}

fn Painter.draw_ground(
  self,
  edit frame: Frame,
  moon: Moon,
  trace: [Vec2],
  lit: RidgeId?,
  scene: Scene,
  shows_bonds: Bool,
) -> Texture {
  loads = gpu.Buffer.of(moon.sheet.loads())
  @ice.update(loads)
  all_pieces = gpu.Buffer.of(pieces(moon.ledger))

  // Stains overlap many times over. They're blurry anyway, so a small picture of them is enough.
  stains = frame.render_to_texture(400, 256, transparent, (edit pass) => {
    pass.camera = scene.camera.window()
    ridges.draw_stains(edit pass, all_pieces, scene)
    ice.draw_warmth(edit pass, moon.thaws, scene)
  })

  gaps = frame.render_to_texture(frame.width, frame.height, transparent, (edit pass) => {
    pass.camera = scene.camera.window()
    openings.draw_gaps(edit pass, gpu.Buffer.of(openings.gaps(moon)), scene)
  })

  frame.render_to_texture(frame.width, frame.height, transparent, (edit pass) => {
    pass.camera = scene.camera.window()
    pass.fill(pixel => @ice.color_at(pixel, pixel.sample(stains, pixel.uv), scene))
    impacts.draw_frost(edit pass, moon.shower.meteors, scene)
    trace_picture.draw(edit pass, trace, if shows_bonds { 1 / web.dimming } else { 1 }, scene)
    ridges.draw(edit pass, all_pieces, lit, scene)
    pass.fill_with_alpha(:alpha, pixel => openings.water(pixel.sample(gaps, pixel.uv), scene))
    if shows_bonds {
      @web.draw(edit pass, loads, scene)
    } else {
      openings.draw_tips(edit pass, moon, scene)
    }

    impacts.draw_flashes(edit pass, moon.shower.meteors, scene)
  })
}

// The ice gleams along the horizon, where it's seen edge on.
fn under_sky(pixel: Fragment, ground: Texture, scene: Scene) -> Rgb {
  depth = scene.camera.depth(pixel.position_2d())
  lit = pixel.sample(ground, pixel.uv).rgb() * scene.light.over_globe(pixel.uv)
  gleam = scene.light.on(rgb(0.7, 0.85, 1.05), Vec2.zero())
  color = lit.mix(gleam, exp(max(depth, 0) * -90))
  if depth > scene.pixel { return color }

  sky.color_at(pixel.position_2d(), scene).mix(color, smoothstep(-scene.pixel, scene.pixel, depth))
}

// Lets bright colors fade gently to white, as film does.
fn develop(color: Rgb) -> Rgb {
  color.map(amount => (1 - exp(max(amount, 0) * -2.1)).pow(1.45))
}
