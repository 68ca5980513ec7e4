// Draws the sheet. Each speck is a facet, which turns blue as its bonds near their limits.
import gpu
import graphics { Fragment, RenderPass, Sampler, Texture }
import shading { Rgb, Rgba, Vec2, direction, random, rgb, rgba, round, smoothstep, vec2 }
import ./lattice
import ./scene { Scene }
import ./terrain
import ./thaw { Thaw, reach }

// `specks` has a texel for each speck: its offset from the grid, a random number and its load.
pub type Ice { terrain: Texture, specks: Texture }

pub fn Ice.new() -> Ice {
  sampler = Sampler { smooth: false, mipmaps: false }
  Ice {
    terrain: terrain.paint(),
    specks: graphics.create_writable_texture(lattice.columns, lattice.rows, sampler: sampler),
  }
}

pub fn Ice.update(self, loads: gpu.Buffer<F32>) {
  @specks.fill((column, row) => {
    speck = lattice.speck_at(column, row)
    offset = lattice.home(speck) - vec2(F32(column), F32(row))
    var load: F32 = 0
    for bond in lattice.bonds_of(speck) { load += max(loads.items()[bond], 0) / 3 }
    rgba(offset.x, offset.y, random(speck + 70_000), load)
  })
}

data Facet { center: Vec2, luck: F32, load: F32 }

// The speck that's nearest to a place, and how far the place is inside that speck's edge.
fn Ice.facet_at(self, at: Vec2) -> (Facet, F32) {
  var nearest = Facet { center: at + 9, luck: 0, load: 0 }, second = at + 10
  for k in 0..9 {
    point = at.map(round) + vec2(F32(k % 3 - 1), F32(k / 3 - 1))
    texel = @specks.sample((point + 0.5) / lattice.size)
    center = point + texel.rg()
    if (center - at).length_squared() < (nearest.center - at).length_squared() {
      second = nearest.center
      nearest = Facet { center, luck: texel.b, load: texel.a }
    } else if (center - at).length_squared() < (second - at).length_squared() {
      second = center
    }
  }

  (
    nearest,
    (nearest.center.mix(second, 0.5) - at).dot((second - nearest.center).normalize_or_zero()),
  )
}

const blue_ice = rgb(0.24, 0.4, 0.55)
const pale_ice = rgb(0.58, 0.64, 0.66)
const tan_ice = rgb(0.56, 0.43, 0.3)
const salts = rgb(0.42, 0.25, 0.13)
const meltwater = rgb(0.01, 0.16, 0.3)
const strained_ice = rgb(0.1, 0.72, 1.3)

// `stains` has the ridges' salts in red, and the warmth of a thaw in green.
pub fn Ice.color_at(self, pixel: Fragment, stains: Rgba, scene: Scene) -> Rgb {
  at = scene.place_of(pixel)
  ground = pixel.sample(@terrain, at / lattice.size)
  (facet, inside) = @facet_at(at)

  // Near the horizon the facets are thinner than a pixel, and would only shimmer.
  detail = smoothstep(0, 0.12, scene.camera.depth(pixel.position_2d()))
  seam = scene.cover(inside - 0.01 - min(facet.load, 2) * 0.025) * detail
  plain = blue_ice
    .mix(pale_ice, smoothstep(0.15, 0.54, ground.b))
    .mix(tan_ice, smoothstep(0.52, 0.8, ground.b))
  stained = plain.mix(salts, stains.r.pow(1.3) * (0.85 + facet.luck * 0.3))
  wet = scene.cover(inside - stains.g * (0.08 + facet.luck * 0.2)) * smoothstep(0, 0.5, stains.g)
  color = stained.mix(stained * blue_ice, seam * 0.4).mix(meltwater, wet)
  lit = scene.light.on(color, ground.rg() + direction(facet.luck * 99) * (0.045 * detail))
  lit.mix(strained_ice, smoothstep(0.5, 1.3, facet.load) * (0.55 + seam * 0.45))
}

pub fn draw_warmth(edit pass: RenderPass, thaws: [Thaw], scene: Scene) {
  pass.draw_quads(
    gpu.Buffer.of(thaws),
    :max,
    thaw => scene.quad_along(thaw.stroke, reach + 1),
    (pixel, thaw) => {
      distance = thaw.stroke.way_to(scene.place_of(pixel)).length()
      rgba(0, thaw.warmth() * smoothstep(reach + 1, reach / 2, distance), 0, 0)
    },
  )
}
