import shading { vec2 }
import ./sheet { broken_bonds }
import ./tide { Percent }

// One crack, alone on a sheet.
data Bench { crack: Crack, sheet: Sheet, ledger: Ledger }

// The crack has been cut ten specks long, and has just been left to the tide.
fn Bench.new(reach: F32) -> Bench {
  nature = Nature { pace: 0.06, reach, breadth: 0.5, rust: 1 }
  var bench = Bench {
    crack: Crack(vec2(90, 40), :wedge(vec2(90, 50)), nature, 0),
    sheet: Sheet(),
    ledger: Ledger(),
  }

  while bench.crack.drive is :wedge(_) { bench.step(0) }
  bench
}

fn Bench.step(edit self, strength: Percent) {
  @ledger.tick()
  tide_now = Tide(@ledger.now, strength)
  @sheet.flex(tide_now.pull())
  @crack.step(edit @sheet, edit @ledger, tide_now)
}

test "cracks are given from 45 to 110 specks of reach" {
  var rng = random.new(1)
  reaches = List.filled_by(5000, _ => Nature.random(edit rng).reach).sorted()
  expect 45 <= reaches[0] < 47 and 108 < reaches[4999] <= 110
}

test "the tide carries a crack just as far as its reach, and then it freezes shut" {
  set_time_limit(2m)
  reach: F32 = each(45, 110)
  var bench = Bench(reach)
  var travel: F32 = 0
  while not bench.crack.is_healed() and bench.ledger.now < 8 * tide.steps_per_day {
    from = bench.crack.tip
    bench.step(100)
    travel += (bench.crack.tip - from).length()
  }

  expect (travel - reach).abs() < 0.1
  expect bench.crack.is_healed() and broken_bonds(bench.sheet).is_empty()
}

test "a crack waits a day and a half for the tide, and after that no tide moves it" {
  var bench = Bench(45)
  resting_place = bench.crack.tip
  for _ in 0..1259 { bench.step(0) }
  expect bench.crack.drive is :tide(_)

  bench.step(0)
  expect bench.crack.drive is :spent

  for _ in 0..100 { bench.step(100) }
  expect bench.crack.tip == resting_place and bench.crack.is_healed()
}
