// Draws the ridges. Each is a pair of crests with a trough between them, as on the real moon.
import gpu
import graphics { RenderPass }
import math { tau }
import shading { Rgb, Rgba, Vec2, exp, mix, rgb, rgba, saturate, sin, smoothstep, vec2 }
import ./piece { Piece }
import ./scene { Scene }
import ./seam { RidgeId }

// The ridge that's lit keeps its place in the order, so a younger one still crosses over it.
pub fn draw(edit pass: RenderPass, all: gpu.Buffer<Piece>, lit: RidgeId?, scene: Scene) {
  pass.draw_quads(
    all,
    :alpha,
    piece => scene.quad_along(piece.seam, reach_of(piece)),
    (pixel, piece) => {
      at = scene.place_of(pixel)
      if piece.is_lit(lit) { lit_color_at(piece, at, scene) } else { color_at(piece, at, scene) }
    },
  )
}

// Nothing else on the moon has this color. It takes no light, so the eclipse doesn't dim it.
const lemon = rgb(2.4, 2.2, 0)

// Even where a lit ridge tapers or is worn, it's broad enough to follow.
const least_lit_breadth: F32 = 0.22

fn lit_color_at(piece: Piece, at: Vec2, scene: Scene) -> Rgba? {
  if piece.seam.is_behind(at) { return none }

  breadth = max(piece.lumpy_breadth(at, piece.lumps(at)), least_lit_breadth)
  lemon.with_alpha(scene.cover(piece.seam.way_to(at).length() - breadth))
}

fn color_at(piece: Piece, at: Vec2, scene: Scene) -> Rgba? {
  outward = piece.seam.way_to(at)
  if piece.seam.is_behind(at) or outward.length() > reach_of(piece) { return none }

  lumps = piece.lumps(at)
  breadth = piece.lumpy_breadth(at, lumps)
  cover = scene.cover(outward.length() - breadth) * smoothstep(0, 0.3, piece.height)
  if cover == 0 { return none }

  // A ridge that's only a few pixels wide would shimmer if its crests were shaded.
  pixels = breadth / (scene.pixel * scene.camera.scale())
  detail = smoothstep(1.5, 4.5, pixels)
  rubble = (vec2(piece.seam.lumps(at, 8), piece.seam.lumps(at, -9)) - 0.5)
    * smoothstep(6, 30, pixels) * 0.5
  across = min(outward.length() / breadth, 1)
  rise = sin(across * tau * 0.9) * mix(0.2, 0.85, lumps) * mix(1, 0.7, wear_of(piece)) * detail
  color = color_of(piece, mix(0.8, across, detail), lumps)
  scene.light.on(color, outward.normalize_or_zero() * rise + rubble).with_alpha(cover)
}

// This allows for the largest lumps, and for a smooth edge.
fn reach_of(piece: Piece) -> F32 { piece.seam.breadth * 1.4 + 0.2 }

fn wear_of(piece: Piece) -> F32 { 1 - exp(piece.age / -11) }

const slush = rgb(0.2, 0.7, 1.1)
const orange_rust = rgb(0.36, 0.115, 0.035)
const red_rust = rgb(0.27, 0.055, 0.025)
const frost = rgb(0.8, 0.55, 0.38)
const weathered = rgb(0.52, 0.42, 0.35)

// Fresh slush rusts as its salts come out, and then slowly bleaches. `across` runs from 0.0 in the
// trough to 1.0 at the foot.
fn color_of(piece: Piece, across: F32, lumps: F32) -> Rgb {
  rust = orange_rust.mix(red_rust, piece.seam.rust) * mix(0.45, 1, smoothstep(0.05, 0.35, across))
  crest = smoothstep(0.3, 0, (across - 0.55).abs()) * lumps * lumps
  aged = rust.mix(frost, crest * 0.6).mix(weathered, wear_of(piece).powi(2))
  slush.mix(aged, smoothstep(0, 0.16, piece.age))
}

// Salts stain the ice on both sides of a ridge. This draws how much, in red.
pub fn draw_stains(edit pass: RenderPass, all: gpu.Buffer<Piece>, scene: Scene) {
  pass.draw_quads(
    all,
    :max,
    piece => scene.quad_along(piece.seam, stain_reach_of(piece)),
    (pixel, piece) => {
      nearness =
        saturate(1 - piece.seam.way_to(scene.place_of(pixel)).length() / stain_reach_of(piece))
      rgba(nearness * stain_of(piece), 0, 0, 0)
    },
  )
}

fn stain_of(piece: Piece) -> F32 {
  smoothstep(0, 0.8, piece.age) * mix(1, 0.35, wear_of(piece)) * piece.height
}

fn stain_reach_of(piece: Piece) -> F32 { 1 + piece.seam.breadth * mix(3, 5, piece.seam.rust) }
