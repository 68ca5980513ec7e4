// Draws the ridges. Each is a pair of crests with a trough between them, as on the real moon.
import gpu
import graphics { RenderPass }
import math { tau }
import shading { Rgb, Rgba, Vec2, exp, mix, rgb, rgba, saturate, sin, smoothstep, vec2 }
import ./ledger { Ledger, full_height, low_reserve }
import ./scene { Scene }
import ./seam { RidgeId, Seam }
import ./tide

// A speck of ridge as it's drawn. `age` is in days, and `height` falls from 1.0 to 0.0 as its turn
// to sink comes near.
pub data Piece { seam: Seam, age: F32, height: F32 }

// There's a piece for each of the ledger's specks, in the same order. A later quad covers an
// earlier one, so wherever two ridges cross, the younger is on top.
pub fn pieces(ledger: Ledger) -> List<Piece> {
  claim result.size == ledger.ridges.size
  claim every k in 0..result.size { identical(result[k].seam, ledger.ridges[k].seam) }
  claim every k, piece in result {
    identical(piece.age, days_in(ledger.now - ledger.ridges[k].frozen_at))
  }

  // A later piece never stands lower, or an earlier one would show through it.
  claim every later in 0..result.size {
    every earlier in 0..later { result[later].height >= result[earlier].height }
  }

  // A speck has worn away to nothing by the time that it's next to sink.
  claim every k, piece in result {
    if k <= low_reserve - ledger.reserve { piece.height == 0 }
  }

  // Each is drawn at its speck's share of the full height.
  claim every k, piece in result {
    (F64(piece.height) * 1800 - F64(ledger.height(k))).abs() <= F64(ledger.height(k)) * 1e-6
  }

  List.filled_by(ledger.ridges.size, k => piece_of(ledger, k))
}

pub fn piece_of(ledger: Ledger, k: Int) -> Piece {
  Piece {
    seam: ledger.ridges[k].seam,
    age: days_in(ledger.now - ledger.ridges[k].frozen_at),
    height: F32(ledger.height(k)) / full_height,
  }
}

fn days_in(steps: Int) -> F32 {
  claim if steps >= 0 {
    (F64(result) * 840 - F64(steps)).abs() <= F64(steps) * 1e-6 + 1e-9
  }

  F32(steps) / tide.steps_per_day
}

// The ridge that's lit keeps its place in the order, so a younger one still crosses over it.
pub fn draw(edit pass: RenderPass, all: gpu.Buffer<Piece>, lit: RidgeId?, scene: Scene) {
  pass.draw_quads(
    all,
    :alpha,
    piece => scene.quad_along(piece.seam, piece.reach()),
    (pixel, piece) => {
      at = scene.place_of(pixel)
      if piece.is_lit(lit) { piece.lit_color_at(at, scene) } else { piece.color_at(at, scene) }
    },
  )
}

fn Piece.is_lit(self, lit: RidgeId?) -> Bool { lit == @seam.ridge and @height > 0 }

// Nothing else on the moon has this color. It takes no light, so the eclipse doesn't dim it.
const lemon = rgb(2.4, 2.2, 0)

// Even where a lit ridge tapers or is worn, it's broad enough to follow.
const least_lit_breadth: F32 = 0.22

fn Piece.lit_color_at(self, at: Vec2, scene: Scene) -> Rgba? {
  if @seam.is_behind(at) { return none }

  breadth = max(@lumpy_breadth(at, @lumps(at)), least_lit_breadth)
  lemon.with_alpha(scene.cover(@seam.way_to(at).length() - breadth))
}

fn Piece.color_at(self, at: Vec2, scene: Scene) -> Rgba? {
  outward = @seam.way_to(at)
  if @seam.is_behind(at) or outward.length() > @reach() { return none }

  lumps = @lumps(at)
  breadth = @lumpy_breadth(at, lumps)
  cover = scene.cover(outward.length() - breadth) * smoothstep(0, 0.3, @height)
  if cover == 0 { return none }

  // A ridge that's only a few pixels wide would shimmer if its crests were shaded.
  pixels = breadth / (scene.pixel * scene.camera.scale())
  detail = smoothstep(1.5, 4.5, pixels)
  rubble = (vec2(@seam.lumps(at, 8), @seam.lumps(at, -9)) - 0.5) * smoothstep(6, 30, pixels) * 0.5
  across = min(outward.length() / breadth, 1)
  rise = sin(across * tau * 0.9) * mix(0.2, 0.85, lumps) * mix(1, 0.7, @wear()) * detail
  color = @color(mix(0.8, across, detail), lumps)
  scene.light.on(color, outward.normalize_or_zero() * rise + rubble).with_alpha(cover)
}

// Whether a place is inside the outline that's drawn.
pub fn Piece.covers(self, at: Vec2) -> Bool {
  not @seam.is_behind(at) and @seam.way_to(at).length() <= @lumpy_breadth(at, @lumps(at))
}

fn Piece.lumps(self, at: Vec2) -> F32 { @seam.lumps(at, 1.7) * 0.6 + @seam.lumps(at, 5.5) * 0.4 }

fn Piece.lumpy_breadth(self, at: Vec2, lumps: F32) -> F32 {
  @breadth() * mix(0.85, 1.15, lumps) * mix(0.8, 1.2, @seam.lumps(at, 0.25))
}

// This allows for the largest lumps, and for a smooth edge.
fn Piece.reach(self) -> F32 { @seam.breadth * 1.4 + 0.2 }

// A ridge wells up out of its crack, and dwindles as it sinks.
fn Piece.breadth(self) -> F32 {
  @seam.breadth * mix(0.4, 1, smoothstep(0, 0.12, @age)) * max(@height.sqrt(), 0.01)
}

fn Piece.wear(self) -> F32 { 1 - exp(@age / -11) }

const slush = rgb(0.2, 0.7, 1.1)
const orange_rust = rgb(0.36, 0.115, 0.035)
const red_rust = rgb(0.27, 0.055, 0.025)
const frost = rgb(0.8, 0.55, 0.38)
const weathered = rgb(0.52, 0.42, 0.35)

// Fresh slush rusts as its salts come out, and then slowly bleaches. `across` runs from 0.0 in the
// trough to 1.0 at the foot.
fn Piece.color(self, across: F32, lumps: F32) -> Rgb {
  rust = orange_rust.mix(red_rust, @seam.rust) * mix(0.45, 1, smoothstep(0.05, 0.35, across))
  crest = smoothstep(0.3, 0, (across - 0.55).abs()) * lumps * lumps
  aged = rust.mix(frost, crest * 0.6).mix(weathered, @wear().powi(2))
  slush.mix(aged, smoothstep(0, 0.16, @age))
}

// Salts stain the ice on both sides of a ridge. This draws how much, in red.
pub fn draw_stains(edit pass: RenderPass, all: gpu.Buffer<Piece>, scene: Scene) {
  pass.draw_quads(
    all,
    :max,
    piece => scene.quad_along(piece.seam, piece.stain_reach()),
    (pixel, piece) => {
      nearness =
        saturate(1 - piece.seam.way_to(scene.place_of(pixel)).length() / piece.stain_reach())
      rgba(nearness * piece.stain(), 0, 0, 0)
    },
  )
}

fn Piece.stain(self) -> F32 { smoothstep(0, 0.8, @age) * mix(1, 0.35, @wear()) * @height }

fn Piece.stain_reach(self) -> F32 { 1 + @seam.breadth * mix(3, 5, @seam.rust) }
