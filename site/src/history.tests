import ./first_day
import ./piece { pieces }
import ./thaw { Thaw }

test "the viewer arrives to old scars, fresh nicks and water to spare" {
  moon = old_moon()
  expect moon.ledger.ridges.size > 2000 and moon.ledger.reserve > 4000
  expect moon.cracks.size == first_day.cracks and 0.1 < moon.tide().hour < 0.3
}

test "each old scar is one unbroken ridge" {
  var ends = Map<RidgeId, Seam>()
  for speck in old_moon().ledger.ridges {
    expect speck.seam.from == (ends.get(speck.seam.ridge)?.to else speck.seam.from)
    expect ends.has(speck.seam.ridge) == (speck.seam.along > 0)
    ends[speck.seam.ridge] = speck.seam
  }

  expect ends.size > 20
}

test "a moon that's left alone runs low on water, and its cracks go on freezing" {
  set_time_limit(5m)
  var moon = old_moon()
  moon.meteor_aim = lattice.size / 2
  for _ in 0..20 * tide.steps_per_day { moon.step() }
  expect 985 <= moon.ledger.reserve <= 1000

  // More freezes from here on than the reserve alone could give.
  low_since = moon.ledger.now
  for _ in 0..5 * tide.steps_per_day { moon.step() }
  expect moon.ledger.ridges.count(speck => speck.frozen_at > low_since) > 1000
  expect 985 <= moon.ledger.reserve <= 1000 and moon.open_ends().size <= 14
}

fn heights(moon: Moon) -> List<F32> { pieces(moon.ledger).map(piece => piece.height) }

test "a thaw on a moon that's short of water raises no ridge, then or later" {
  set_time_limit(10m)
  var moon = old_moon()
  moon.meteor_aim = lattice.size / 2
  for _ in 0..25 * tide.steps_per_day { moon.step() }

  (from, to) = (vec2(30, 50), vec2(150, 50))
  (water, all) = (moon.ledger.reserve, pieces(moon.ledger))
  spared = all.filter(piece => not Thaw { stroke: Seam { from, to } }.melts(piece.seam))
  moon.touch(:thaw(from, to))
  expect spared.size < all.size - 500 and spared.count(piece => piece.height < 1) > 1000
  expect moon.ledger.reserve == water + all.size - spared.size
  expect pieces(moon.ledger) == spared

  var before = heights(moon), all_sunk = 0
  for _ in 0..10 * tide.steps_per_day {
    moon.step()
    after = heights(moon)
    kept = moon.ledger.ridges.partition_point(speck => speck.frozen_at < moon.ledger.now)
    sunk = before.size - kept
    expect before[..sunk].all(height => height == 0)
    for k in 0..kept { expect after[k] <= before[sunk + k] }
    all_sunk += sunk
    before = after
  }

  expect all_sunk > 1000
}
