// Draws the ridges. Each is a pair of crests with a trough between them, as on the real moon.
import gpu
import graphics { RenderPass }
import math { tau }
import shading { Rgb, Rgba, Vec2, mix, noise, rgb, rgba, saturate, sin, smoothstep, vec2 }
import ./lattice
import ./ledger { Ledger, low_reserve }
import ./scene { Scene }
import ./seam { Seam }
import ./tide

// A speck of ridge as it's drawn. `age` is in days, and `height` falls from 1.0 to 0.0 as its turn
// to sink comes near.
pub data Piece { seam: Seam, age: F32, height: F32 }

// A speck begins to wear down when this many others are left to sink before it.
const wearing_specks = 1800

// There's a piece for each of the ledger's specks, in the same order. A later quad covers an
// earlier one, so wherever two ridges cross, the younger is on top.
pub fn pieces(ledger: Ledger) -> List<Piece> {
  claim result.size == ledger.ridges.size
  claim every k in 0..result.size { identical(result[k].seam, ledger.ridges[k].seam) }

  spare_water = F32(ledger.reserve - low_reserve)
  List.filled_by(ledger.ridges.size, k => Piece {
    seam: ledger.ridges[k].seam,
    age: F32(ledger.now - ledger.ridges[k].frozen_at) / tide.steps_per_day,
    height: saturate((F32(k) + spare_water) / wearing_specks),
  })
}

pub fn draw(edit pass: RenderPass, all: gpu.Buffer<Piece>, scene: Scene) {
  pass.draw_quads(
    all,
    :alpha,
    piece => scene.quad_along(piece.seam, piece.seam.breadth * 1.2 + 0.2),
    (pixel, piece) => piece.color_at(scene.place_of(pixel), scene),
  )
}

fn Piece.color_at(self, at: Vec2, scene: Scene) -> Rgba? {
  if @seam.is_behind(at) { return none }

  // Lumps go by the seam's own places, which don't jump where the shell wraps around.
  lumps = noise((@seam.from + lattice.way(@seam.from, at)) * 2.1)
  breadth = @seam.breadth * mix(0.88, 1.12, lumps) * mix(0.4, 1, smoothstep(0, 0.12, @age))
    * max(@height.sqrt(), 0.01)
  outward = @seam.way_to(at)
  cover = scene.cover(outward.length() - breadth) * smoothstep(0, 0.3, @height)
  if cover == 0 { return none }

  across = min(outward.length() / breadth, 1)
  slope = outward.normalize_or_zero() * (sin(across * tau * 0.9) * mix(0.4, 0.8, lumps) * @height)
  scene.light.on(@color(across) * mix(0.85, 1.15, lumps), slope).with_alpha(cover)
}

const slush = rgb(0.5, 0.95, 1.2)
const orange_rust = rgb(0.46, 0.15, 0.04)
const red_rust = rgb(0.32, 0.065, 0.025)
const weathered = rgb(0.47, 0.34, 0.25)

// Fresh slush rusts as its salts come out, and then slowly bleaches. `across` runs from 0.0 in the
// trough to 1.0 at the foot.
fn Piece.color(self, across: F32) -> Rgb {
  rust = orange_rust.mix(red_rust, @seam.rust).mix(weathered, smoothstep(1, 18, @age) * 0.85)
  crest = smoothstep(0.5, 0, (across - 0.55).abs())
  slush.mix(rust * mix(0.6, 1.3, crest), smoothstep(0.02, 0.2, @age))
}

// Salts stain the ice on both sides of a ridge. This draws how much, in red.
pub fn draw_stains(edit pass: RenderPass, all: gpu.Buffer<Piece>, scene: Scene) {
  pass.draw_quads(
    all,
    :max,
    piece => scene.quad_along(piece.seam, piece.stain_reach()),
    (pixel, piece) => {
      nearness =
        saturate(1 - piece.seam.way_to(scene.place_of(pixel)).length() / piece.stain_reach())
      rgba(nearness * smoothstep(0, 0.8, piece.age) * piece.height, 0, 0, 0)
    },
  )
}

fn Piece.stain_reach(self) -> F32 { @seam.breadth * mix(2.5, 5, @seam.rust) }
