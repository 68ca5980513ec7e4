import shading { vec2 }

fn seam_at(x: Int) -> Seam { Seam { from: vec2(F32(x), 0), to: vec2(F32(x), 1) } }

// A ledger whose other water has all frozen, one speck in each step, along the top of the sheet.
pub fn ledger_with(reserve: Int) -> Ledger {
  var ledger = Ledger()
  while ledger.reserve > reserve {
    ledger.tick()
    _ = ledger.freeze(seam_at(ledger.now))
  }

  ledger
}

test "freezing moves one speck from the reserve to the top of the ridges" {
  var ledger = Ledger()
  expect ledger.ice() == 18_000 and ledger.reserve == 9000
  expect ledger.freeze(seam_at(1))
  ledger.tick()
  expect ledger.freeze(seam_at(2))
  expect ledger.ice() == 18_002 and ledger.reserve == 8998
  expect ledger.ridges.map(speck => speck.frozen_at) == [0, 1]
}

test "an empty reserve freezes nothing until the oldest ridges have sunk" {
  var ledger = Ledger()
  for x in 0..9000 { expect ledger.freeze(seam_at(x)) }
  expect not ledger.freeze(seam_at(0))

  ledger.sink_oldest()
  expect ledger.reserve == 1000 and ledger.ridges[0].seam == seam_at(1000)
  expect ledger.freeze(seam_at(0))
}

test "a thaw melts the specks near its stroke, and no others" {
  var ledger = Ledger()
  for x in [3, 6, 15, 24, 27] { expect ledger.freeze(seam_at(x)) }
  ledger.melt(Thaw { stroke: Seam { from: vec2(10, 0), to: vec2(20, 0) } })
  expect ledger.ridges.map(speck => speck.seam) == [seam_at(3), seam_at(27)]
  expect ledger.reserve == 8998
}
