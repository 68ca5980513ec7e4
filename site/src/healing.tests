// Every crack freezes shut in the end.
import shading { Vec2, vec2 }
import ./bare_moon { middle, run_until }
import ./ledger { ledger_with }
import ./moon { Moon, skip }
import ./seam { Seam }
import ./sheet { broken_bonds }
import ./tide { Percent }

test "under a feeble tide a nick doesn't grow, and one speck freezes for each bond that it broke" {
  var moon = Moon(1)
  moon.strength = each(0, 5)
  moon.nick(middle)
  run_until(edit moon, 1)
  broken = broken_bonds(moon.sheet).size
  expect broken > 15 and moon.ledger.ridges.is_empty()

  run_until(edit moon, 1.8)
  expect moon.cracks.is_empty() and broken_bonds(moon.sheet).is_empty()
  expect moon.ledger.ridges.size == broken and moon.ledger.reserve == 9000 - broken
  expect moon.ledger.ridges.all(speck => (speck.seam.to - middle).length() <= 5)
}

test "when water is short, a nick still freezes shut, and the oldest ridges sink to pay for it" {
  reserve = each(0, 1000, 1005)
  var moon = Moon(1, ledger_with(reserve))
  moon.strength = 0
  moon.nick(middle)
  for _ in 0..20 { moon.step() }
  broken = broken_bonds(moon.sheet).size

  for _ in 0..1400 { moon.step() }
  expect broken > 15 and moon.cracks.is_empty() and broken_bonds(moon.sheet).is_empty()
  expect moon.ledger.reserve == 1000

  sunk = 1000 + broken - reserve
  expect moon.ledger.ridges[0].frozen_at == sunk + 1
}

type Act =
  | nick(u8, u8)
  | start(u8, u8)
  | lead(u8, u8)
  | let_go
  | thaw(u8, u8)
  | set_tide(Percent)
  | wait(u8)

// The touches are crowded together, so that cracks run into each other.
fn crowded(x: u8, y: u8) -> Vec2 { vec2(F32(x), F32(y)) / 8 - 10 }

fn step_and_check(edit moon: Moon) {
  (began_at, were_open) = (moon.ledger.now, moon.open_ends().flat_map(end => end.openings))
  for _ in 0..16 { moon.step() }

  open = moon.open_ends().flat_map(end => end.openings)
  expect open.map(opening => opening.bond).sorted() == broken_bonds(moon.sheet)

  // The new ridge specks lie just where openings have closed, though they may have tapered.
  closed = were_open.filter(opening => not open.has(opening)).map(opening => opening.seam)
  frozen = moon.ledger.ridges.filter(speck => speck.frozen_at > began_at).map(speck => speck.seam)
  expect frozen.size == closed.size
  expect closed.all(seam => frozen.any(speck => Seam { ..speck, breadth: seam.breadth } == seam))
}

test "whatever the viewer does, the broken bonds are just those that cracks will mend, and they do" (
  acts: [Act; 8],
  is_water_short: Bool,
) {
  set_time_limit(10m)
  var moon = Moon(1, ledger_with(if is_water_short { 1000 } else { 9000 }))
  skip(edit moon, (350 - moon.ledger.now).floor_mod(tide.steps_per_day))
  for act in acts {
    match act {
      :nick(x, y) => moon.touch(:nick(crowded(x, y)))
      :start(x, y) => moon.touch(:start_scratch(crowded(x, y), crowded(y, x)))
      :lead(x, y) => moon.touch(:scratch_on(crowded(y, x), crowded(x, y)))
      :let_go => moon.touch(:let_go)
      :thaw(x, y) => moon.touch(:thaw(crowded(x, y), crowded(y, x)))
      :set_tide(strength) => moon.strength = strength
      :wait(time) => skip(edit moon, 70 + Int(time) * 10)
    }

    step_and_check(edit moon)
  }

  // The viewer lets go and takes the tide away, and everything has to heal.
  moon.touch(:let_go)
  moon.strength = 0
  for _ in 0..50 {
    if moon.cracks.is_empty() { break }
    skip(edit moon, tide.steps_per_day)
    step_and_check(edit moon)
  }

  expect moon.cracks.is_empty() and broken_bonds(moon.sheet).is_empty()
}
