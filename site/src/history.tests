test "the viewer arrives to old scars, fresh nicks and water to spare" {
  moon = old_moon()
  expect moon.ledger.ridges.size > 2000 and moon.ledger.reserve > 4000
  expect moon.cracks.size == 6 and 0.1 < moon.tide().hour < 0.3
}
