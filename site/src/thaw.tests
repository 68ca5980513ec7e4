// Which ridges a thaw melts, without the page.
import shading { Vec2, vec2 }
import ./bare_moon { Move, in_window }
import ./lattice
import ./ledger { Ledger, ledger_with }
import ./moon { Moon }
import ./paths { distance_to_stroke }
import ./sheet { broken_bonds }

test "a thaw across the shell's join melts both sides of it, and leaves an open crack to freeze" {
  var moon = Moon(1, ledger_with(9000 - 180))
  moon.strength = 0
  moon.nick(vec2(0, 0))
  for _ in 0..20 { moon.step() }
  broken = broken_bonds(moon.sheet).size

  moon.touch(:thaw(vec2(170.5, 0.5), vec2(190.5, 0.5)))
  expect moon.ledger.ridges.map(speck => speck.seam.to.x) == List.filled_by(150, k => F32(16 + k))

  for _ in 0..1400 { moon.step() }
  expect broken > 15 and moon.cracks.is_empty() and moon.ledger.ridges.size == 150 + broken
}

test "one long move of a thaw melts the ridges along it, and none behind it" {
  var moon = Moon(1, ledger_with(9000 - 180))
  moon.touch(:thaw(vec2(20.5, 0.5), vec2(150.5, 0.5)))
  left = moon.ledger.ridges.map(speck => speck.seam.to.x)
  expect left == List.filled_by(180, k => F32(k + 1)).filter(x => x < 15.5 or x > 155.5)
}

test "a thaw of any length melts the ridges within five specks of it, and no others" (
  first: Move,
  last: Move,
) {
  places = List.filled_by(720, k => vec2(F32(k % 36), F32(k / 36)) * 5)
  var ledger = Ledger()
  for at in places { expect ledger.freeze(Seam { from: at, to: at }) }

  // This can put both of the shell's joins in the window.
  roll = if first.has_turned { lattice.size / 2 } else { Vec2.zero() }
  (from, to) = (in_window(first.x, first.y) + roll, in_window(last.x, last.y) + roll)
  var moon = Moon(1, ledger)
  moon.touch(:thaw(from, to))
  for at in places {
    distance = distance_to_stroke(at, from, to)
    if (distance - 5).abs() > 0.001 {
      expect moon.ledger.ridges.any(speck => speck.seam.to == at) == (distance > 5)
    }
  }
}
