// The look of the oldest ice: mottled plains, scored all over by ridges that wore down long ago.
// It's only scenery, so it's painted once.
import gpu
import graphics { Fragment, Texture }
import math { tau }
import shading {
  Camera2d, Quad, Rgb, Rgba, Vec2, direction, floor, mix, modulo, random, rgb, sin, smoothstep,
  transparent, vec2,
}
import ./lattice

// A texel holds the ground's slope in red and green, and how stained it is in blue.
pub fn paint() -> Texture {
  graphics.create_texture_by_drawing(2160, 1200, transparent, (edit pass) => {
    pass.camera = Camera2d { top_left: Vec2.zero(), size: lattice.size }
    pass.fill(pixel => plains(pixel.position_2d()))
    pass.draw_quads(
      gpu.Buffer.of(furrows()),
      :alpha,
      furrow => furrow.quad,
      (pixel, furrow) => furrow.texel(pixel),
    )
  })
}

fn plains(at: Vec2) -> Rgb {
  bent = at + vec2(lumps(at, 5), lumps(at + 37, 5)) * 2.5
  stain = lumps(bent, 20) * 0.55
    + lumps(bent + 13, 10) * 0.22
    + lumps(bent, 4) * 0.13
    + lumps(bent, 1) * 0.1
  roughness = 0.1 + smoothstep(0.55, 0.75, stain) * 0.4
  slope = (vec2(lumps(bent, 0.625), lumps(bent + 9.3, 0.625)) - 0.5) * roughness
  rgb(slope.x, slope.y, stain)
}

// Smooth noise that wraps around with the shell, as long as `spacing` divides the shell's size.
fn lumps(at: Vec2, spacing: F32) -> F32 {
  (cell, cells) = ((at / spacing).map(floor), lattice.size / spacing)
  blend = (at / spacing - cell).map(part => smoothstep(0, 1, part))
  above = mix(height_of(cell, cells), height_of(cell + vec2(1, 0), cells), blend.x)
  below = mix(height_of(cell + vec2(0, 1), cells), height_of(cell + 1, cells), blend.x)
  mix(above, below, blend.y)
}

fn height_of(cell: Vec2, cells: Vec2) -> F32 {
  (column, row) = (modulo(cell.x + 0.5, cells.x), modulo(cell.y + 0.5, cells.y))
  random(column.to_int_clamped(0, 999) + row.to_int_clamped(0, 999) * 1000)
}

data Furrow { quad: Quad, stain: F32, depth: F32 }

// Each furrow has a copy on every side, for the part of it that wraps around.
fn furrows() -> List<Furrow> {
  var all = List<Furrow>()
  for seed in 0..7000 by 10 {
    center = vec2(random(seed), random(seed + 1)) * lattice.size
    heading = direction(random(seed + 2) * tau)
    across = heading * mix(6, 45, random(seed + 3).powi(2))
    down = heading.perpendicular() * mix(0.5, 1.5, random(seed + 4).powi(3))
    for k in 0..9 {
      quad = Quad {
        center: center + vec2(F32(k % 3 - 1), F32(k / 3 - 1)) * lattice.size,
        across,
        down,
      }

      all.push(Furrow { quad, stain: random(seed + 5), depth: random(seed + 6) })
    }
  }

  all
}

// The furrow is half as wide as its quad, and bows from one side of it to the other.
fn Furrow.texel(self, pixel: Fragment) -> Rgba {
  along = pixel.uv.x * 2 - 1
  across = pixel.uv.y * 4 - 1 - 2 * along * along
  slope = @quad.down.normalize_or_zero() * (sin(across * tau) * mix(0.2, 0.8, @depth))
  cover = smoothstep(1, 0.7, across.abs()) * smoothstep(1, 0.4, along.abs())
  rgb(slope.x, slope.y, @stain).with_alpha(cover * 0.3)
}
