// As the tide goes slack, the cracks squeeze shut and spray geysers, which shine in the eclipse.
// The spray is only scenery, and has no state, since the time of day says where each drop is.
import gpu
import graphics { RenderPass }
import shading { Quad, Vec2, mix, random, rgb, fract, smoothstep, vec2 }
import ./moon { Moon }
import ./scene { Scene }
import ./tide { Tide }

const drops_per_vent = 110

// `seed` gives each vent its own height.
pub data Vent { at: Vec2, seed: u16 }

data Drop { spot: Vec2, radius: F32, shine: F32 }

fn vigor(tide: Tide) -> F32 {
  smoothstep(0.5, 0.05, tide.swell()) * min(F32(tide.strength) / 60, 1)
}

// About one opening in ten is a vent.
pub fn vents(moon: Moon) -> List<Vent> {
  if vigor(moon.tide()) == 0 { return [] }

  moon.open_ends()
    .flat_map(end => end.openings.filter(opening => opening.bond % 11 == 0))
    .map(opening => Vent { at: opening.seam.to, seed: u16(opening.bond) })
}

// Each drop rises and falls again and again. Every few, one is a wide puff of mist.
fn Vent.drop(self, number: u8, scene: Scene) -> Drop {
  seed = (Int(@seed) * 256 + number) * 3
  flight = fract(scene.tide.hour * 6 + random(seed))
  height = mix(3, 13, random(@seed).powi(2)) * mix(0.55, 1, random(seed + 1)) * vigor(scene.tide)
  offset = vec2((random(seed + 2) - 0.5) * flight, flight * (flight * 1.9 - 2.75)) * height
  is_mist = number % 7 == 0
  Drop {
    spot: scene.camera.spot_of(@at) + offset / scene.camera.scale(),
    radius: if is_mist { (0.5 + flight * height * 0.3) / scene.camera.scale() } else { 0.0022 },
    shine: (1 - flight * flight) * vigor(scene.tide) * (if is_mist { 0.1 } else { 0.9 }),
  }
}

pub fn draw(edit pass: RenderPass, moon: Moon, scene: Scene) {
  all = gpu.Buffer.of(vents(moon).filter(vent => not scene.camera.hides(vent.at, 0)))
  pass.draw_quads(
    gpu.Buffer.filled_by(
      all.size * drops_per_vent,
      k => all.items()[k / drops_per_vent].drop(u8(k % drops_per_vent), scene),
    ),
    :alpha,
    drop => Quad.square(drop.spot, drop.radius),
    (pixel, drop) => {
      rgb(0.5, 0.8, 1).with_alpha(drop.shine * smoothstep(0.5, 0, (pixel.uv - 0.5).length()))
    },
  )
}
