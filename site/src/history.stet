// The scars that the moon already has when the viewer arrives. Stepping the sheet through all those
// days would take seconds, so these follow the tide's course without it. Their water comes from the
// reserve like any other ridge's.
import random { Rng }
import shading { vec2 }
import ./crack { Nature, Side }
import ./lattice
import ./ledger { Ledger }
import ./moon { Moon, usual_strength }
import ./seam { RidgeId, Seam }
import ./tide { Tide }

// After this many days, the cracks run across the window.
pub const days = 21

// Every visit begins with the same map.
const seed = 4

const steps_per_seam = 12
const steps_per_scar = 650

data Scar { last: Seam, side: Side, nature: Nature }

// A scarred moon on a rising tide, with a few fresh nicks that are about to run.
pub fn old_moon() -> Moon {
  var moon = Moon(seed, scarred_ledger())
  for at in [vec2(44, 64), vec2(90, 48), vec2(134, 66)] { moon.nick(at) }
  moon
}

fn scarred_ledger() -> Ledger {
  var ledger = Ledger(), scars = List<Scar>(), rng = random.stream(seed, 1)
  for step in 0..days * tide.steps_per_day + tide.steps_per_day / 5 {
    if step % steps_per_scar == 0 { scars.push(Scar.random(RidgeId(scars.size), edit rng)) }
    if step % steps_per_seam == 0 and step < (days - 1) * tide.steps_per_day {
      for edit scar in scars { scar.grow(edit ledger) }
    }

    ledger.tick()
  }

  ledger
}

fn Scar.random(ridge: RidgeId, edit rng: Rng) -> Scar {
  (x, y) = rng.float32_pair()
  at = vec2(x, y) * lattice.size
  side = if rng.chance(0.5) { Side.left } else { Side.right }
  Scar { last: Seam { from: at, to: at }, side, nature: Nature.random(ridge, edit rng) }
}

fn Scar.grow(edit self, edit ledger: Ledger) {
  tide_then = Tide(ledger.now, usual_strength)
  if tide_then.swell() < 0.72 or @nature.reach <= 0 { return }

  stride = @nature.pace * steps_per_seam
  @nature.reach -= stride
  @last = @nature.seam_after(@last, @last.to + crack.course(tide_then, @last.to, @side) * stride)

  // An old scar has no nick at its start, so it tapers there too.
  _ = ledger.freeze(Seam { ..@last, breadth: min(@last.breadth, 0.15 + @last.along * 0.04) })
}
