import shading { vec2 }
import ./ledger { ledger_with }
import ./thaw { Thaw }

expect pieces(Ledger()).is_empty()

test "with water to spare, every ridge stands at full height" {
  expect pieces(ledger_with(2800)).all(piece => piece.height == 1)
}

test "at the low mark, it's the oldest ridges that wear down" {
  all = pieces(ledger_with(1000))
  expect [0, 450, 900, 1800, 7999].map(k => all[k].height) == [0, 0.25, 0.5, 1, 1]
}

test "all of a lit ridge lights, except for what has worn away" {
  all = pieces(ledger_with(1000))
  expect not all[0].is_lit(0) and all[1..].all(piece => piece.is_lit(0))
  expect not all.any(piece => piece.is_lit(1) or piece.is_lit(none))
}

test "a piece's age is the days since its own speck froze" {
  all = pieces(ledger_with(9000 - 1681))
  expect [0, 840, 1260, 1680].map(k => all[k].age) == [2, 1, 0.5, 0]
}

type Change = freeze(specks: u8) | sink | thaw(from: u8, length: u8)

// Each speck freezes in a step of its own, so that's a name for it.
fn heights_by_name(ledger: Ledger) -> Map<Int, F32> {
  var heights = Map<Int, F32>()
  for k, piece in pieces(ledger) { heights[ledger.ridges[k].frozen_at] = piece.height }
  heights
}

fn make(change: Change, edit ledger: Ledger) {
  match change {
    :freeze(specks) => for k in 0..Int(specks) * 3 {
      ledger.tick()
      _ = ledger.freeze(Seam { from: vec2(F32(k), 0), to: vec2(F32(k), 1) })
    }
    :sink => ledger.sink_oldest()
    :thaw(from, length) => {
      start = vec2(F32(from), 0)
      ledger.melt(Thaw { stroke: Seam { from: start, to: start + vec2(F32(length % 16), 0) } })
    }
  }
}

test "however water comes and goes, a speck only wears down, in its turn, and fully before it sinks" (
  changes: [Change; 8],
) {
  set_time_limit(5m)
  var ledger = ledger_with(1000), before = heights_by_name(ledger)
  for change in changes {
    make(change, edit ledger)
    after = heights_by_name(ledger)
    heights = after.values()
    for k, speck in ledger.ridges {
      was = before.get(speck.frozen_at) else 1
      may_wear = change is :freeze(_) and k < heights.size - 6000
      expect if may_wear { heights[k] <= was } else { heights[k] == was }
      expect k == 0 or heights[k - 1] <= heights[k]
    }

    if change is :sink {
      expect before.all((name, height) => after.has(name) or height == 0)
    }

    before = after
  }
}
