// Draws the open cracks, where dark water shows between the specks, and a glint at each tip.
import gpu
import graphics { RenderPass }
import shading { Rgba, Vec2, exp, mix, noise, rgb, rgba, saturate, smoothstep, sqrt, vec2 }
import ./moon { Moon }
import ./scene { Scene }
import ./seam { Seam }

// The water reaches `gape` to each side of the seam.
pub data Gap { seam: Seam, gape: F32 }

// A gap is as wide as its bond's specks have really parted, so cracks breathe with the tide.
pub fn gaps(moon: Moon) -> List<Gap> {
  var all = List<Gap>()
  for end in moon.open_ends() {
    var gape: F32 = 0.05
    all.push(Gap { seam: Seam { from: end.last.to, to: end.tip }, gape })

    // Each gap is blended with those nearer the tip, which keeps the sides smooth.
    for opening in reverse end.openings {
      gape = mix(gape, 0.14 + moon.sheet.parting(opening.bond).length() * 0.45, 0.22)
      all.push(Gap { seam: opening.seam, gape })
    }
  }

  all
}

const glow_reach: F32 = 3

// All the gaps are merged into one picture, so that no joints show. Red is how near the water
// is, and green is 0.5 more than how far a place is inside it.
pub fn draw_gaps(edit pass: RenderPass, all: gpu.Buffer<Gap>, scene: Scene) {
  pass.draw_quads(
    all,
    :max,
    gap => scene.quad_along(gap.seam, glow_reach),
    (pixel, gap) => {
      at = scene.place_of(pixel)
      jag = vec2(gap.seam.lumps(at, 1.9), gap.seam.lumps(at, -2.3)) - 0.5
      distance = gap.seam.way_to(at + jag * 0.36).length()
      rgba(saturate(1 - distance / glow_reach), max(0.5 + gap.gape - distance, 0), 0, 0)
    },
  )
}

const deep_water = rgb(0.002, 0.012, 0.05)
const wet_ice = rgb(0.02, 0.25, 0.5)
const sea_glow = rgb(0.1, 1.3, 2.2)

// The water at a pixel, from what `draw_gaps` left there. It glows while the sun is hidden.
pub fn water(texel: Rgba, scene: Scene) -> Rgba {
  (nearness, inside) = (texel.r, texel.g - 0.5)
  by_day = wet_ice.mix(deep_water, smoothstep(-0.05, 0.16, inside))
  cover = if texel.g > 0 { scene.cover(-inside) } else { 0 }
  by_night = sea_glow * mix(0.6, 1.3, cover)
  by_day.mix(by_night, scene.light.night.powi(2)).with_alpha(max(cover, nearness.powi(3) * 0.4))
}

// The tips that are on the move.
pub fn draw_tips(edit pass: RenderPass, moon: Moon, scene: Scene) {
  tips = moon.open_ends().filter(end => end.is_running(moon.ledger.now)).map(end => end.tip)
  pass.draw_quads(
    gpu.Buffer.of(tips),
    :add,
    tip => scene.camera.quad_around(tip, 1.6 + noise(tip * 3) * 1.6),
    (pixel, _) => {
      offset = (pixel.uv * 2 - 1).abs()
      rays = exp(min(offset.x, offset.y) * -30) + exp(offset.length() * -9) * 6
      rgb(1.6, 2.2, 2.6).with_alpha(saturate(rays * smoothstep(1, 0, offset.length())))
    },
  )
}
