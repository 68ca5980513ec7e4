// Draws meteors: a streak as each one falls, a flash as it lands, and the frost that it throws out.
import gpu
import graphics { RenderPass }
import shading { Quad, exp, mix, noise, rgb, saturate, smoothstep, vec2 }
import ./meteors { Meteor, steps_to_fade, steps_to_fall }
import ./scene { Scene }

const steps_to_flash = 50
const fire = rgb(1, 0.36, 0.06)
const white_heat = rgb(1, 0.97, 0.85)

pub fn draw_frost(edit pass: RenderPass, all: [Meteor], scene: Scene) {
  pass.draw_quads(
    gpu.Buffer.of(all.filter(meteor => meteor.age >= 0)),
    :alpha,
    meteor => scene.camera.quad_around(meteor.at, 11),
    (pixel, meteor) => {
      offset = scene.way_from(meteor.at, pixel)
      (distance, outward) = (offset.length(), offset.normalize_or_zero())
      ray = mix(3.5, 11, noise(outward * 7 + meteor.at).powi(2))
        * saturate(F32(meteor.age + 1) / 15)
      fresh = smoothstep(steps_to_fade, 0, F32(meteor.age))
      rim = outward * ((1.6 - distance) * exp((1.6 - distance).powi(2) * -3) * 1.6)
      scene.light.on(rgb(1, 1.08, 1.15), rim).with_alpha(smoothstep(ray, 0, distance) * fresh)
    },
  )
}

pub fn draw_streaks(edit pass: RenderPass, all: [Meteor], scene: Scene) {
  pass.draw_quads(
    gpu.Buffer.of(all.filter(meteor => meteor.age < 0 and not scene.camera.hides(meteor.at, 0))),
    :alpha,
    meteor => {
      path = vec2(0.5, 0.7)
      head = scene.camera.spot_of(meteor.at) + path * (F32(meteor.age) / steps_to_fall)
      Quad.stroke(head - path * 0.25, head, 0.005)
    },
    (pixel, _) => {
      heat = pixel.uv.x.powi(2) * smoothstep(1, 0.97, pixel.uv.x) * (1 - (pixel.uv.y * 2 - 1).abs())
      fire.mix(white_heat, heat * heat).with_alpha(saturate(heat * 2))
    },
  )
}

pub fn draw_flashes(edit pass: RenderPass, all: [Meteor], scene: Scene) {
  pass.draw_quads(
    gpu.Buffer.of(all.filter(meteor => 0 <= meteor.age < steps_to_flash)),
    :alpha,
    meteor => scene.camera.quad_around(meteor.at, 13),
    (pixel, meteor) => {
      distance = scene.way_from(meteor.at, pixel).length()
      left = 1 - F32(meteor.age) / steps_to_flash
      ring = exp((distance - 11 * (1 - left * left)).powi(2) * -3) * left * 0.6
      core = exp(distance * distance * -0.15) * left * left * 2
      (fire.mix(white_heat, saturate(core)) * (1 + core * 2)).with_alpha(saturate(ring + core))
    },
  )
}
