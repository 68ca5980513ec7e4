test "the viewer arrives to old scars, fresh nicks and water to spare" {
  moon = old_moon()
  expect moon.ledger.ridges.size > 2000 and moon.ledger.reserve > 4000
  expect moon.cracks.size == 3 and 0.1 < moon.tide().hour < 0.3
}

test "a moon that's left alone runs low on water, and its cracks go on freezing" {
  set_time_limit(5m)
  var moon = old_moon()
  moon.meteor_aim = lattice.size / 2
  for _ in 0..20 * tide.steps_per_day { moon.step() }
  expect 985 <= moon.ledger.reserve <= 1000

  // More freezes from here on than the reserve alone could give.
  low_since = moon.ledger.now
  for _ in 0..5 * tide.steps_per_day { moon.step() }
  expect moon.ledger.ridges.count(speck => speck.frozen_at > low_since) > 1000
  expect 985 <= moon.ledger.reserve <= 1000 and moon.open_ends().size <= 14
}
