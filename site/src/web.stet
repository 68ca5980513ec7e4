// Draws the web of bonds over the darkened ice, each colored by how near it is to its limit.
import gpu
import graphics { RenderPass }
import shading { Rgb, Vec2, rgb, saturate, smoothstep, vec2 }
import ./lattice
import ./scene { Scene }

data Strand { from: Vec2, span: Vec2 }

pub type Web { strands: gpu.Buffer<Strand> }

pub fn Web.new() -> Web {
  strands = List.filled_by(lattice.bond_count, bond => {
    link = lattice.link_of(bond)
    Strand { from: lattice.home(link.from), span: link.span }
  })

  Web { strands: gpu.Buffer.of(strands) }
}

// The share of its light that the ice keeps under the web.
pub const dimming: F32 = 0.035

const speck_radius: F32 = 0.13
const margin: F32 = 0.25

// The two triangles around a strand. x runs along it from 0 to 1, and y across it.
const corners = [vec2(0, -1), vec2(1, -1), vec2(0, 1), vec2(0, 1), vec2(1, -1), vec2(1, 1)]

// `at` is measured along and across a strand from its first end.
data StrandPoint { at: Vec2, length: F32, load: F32 }

pub fn Web.draw(self, edit pass: RenderPass, loads: gpu.Buffer<F32>, scene: Scene) {
  pass.fill_with_alpha(:multiply, _ => rgb(dimming, dimming, 0.055).opaque())
  pass.draw(
    :triangles,
    lattice.bond_count * corners.size,
    1,
    :alpha,
    (number, _) => {
      (bond, corner) = (number / corners.size, corners[number % corners.size])
      (strand, load) = (@strands.items()[bond], loads.items()[bond])
      if load < 0 or not scene.camera.may_show(strand.from) { return none }

      length = strand.span.length()
      at = vec2(corner.x * (length + 2 * margin) - margin, corner.y * margin)
      spot = scene.camera.spot_of(strand.from + at.rotate(strand.span / length))
      (scene.camera.window().project(spot), StrandPoint { at, length, load })
    },
    (_, point, _) => {
      line = scene.cover(point.distance_to_line() - 0.02 - saturate(point.load).powi(2) * 0.05)
      speck = scene.cover(point.distance_to_end() - speck_radius)
      heat(point.load).mix(rgb(0.3, 0.38, 0.5), speck).with_alpha(max(line, speck))
    },
  )
}

fn StrandPoint.distance_to_line(self) -> F32 { (@at - vec2(@at.x.clamp(0, @length), 0)).length() }

fn StrandPoint.distance_to_end(self) -> F32 { min(@at.length(), (@at - vec2(@length, 0)).length()) }

// A slack bond is dark blue. It brightens under load, and turns gold as it passes its limit.
fn heat(load: F32) -> Rgb {
  rgb(0.015, 0.03, 0.13)
    .mix(rgb(0.04, 0.5, 0.7), smoothstep(0.1, 0.9, load))
    .mix(rgb(3, 0.7, 0.08), smoothstep(0.99, 1.01, load))
}
