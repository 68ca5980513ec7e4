import math { pi }
import shading { sin, vec2 }
import ./moon { Moon }
import ./sheet { broken_bonds }
import ./tide { Percent }

// One end of a crack, alone on a sheet.
data Bench { end: End, sheet: Sheet, ledger: Ledger }

// It has been cut ten specks long, and has just been left to the tide.
fn Bench.new(reach: F32) -> Bench {
  nature = Nature { ridge: 0, pace: 0.06, reach, breadth: 0.5, rust: 1 }
  var bench = Bench {
    end: End(vec2(90, 40), :wedge(vec2(90, 50)), nature, 0),
    sheet: Sheet(),
    ledger: Ledger(),
  }

  while bench.end.drive is :wedge(_) { bench.step(0) }
  bench
}

fn Bench.step(edit self, strength: Percent) {
  @ledger.tick()
  tide_now = Tide(@ledger.now, strength)
  @sheet.flex(tide_now.pull())
  @end.step(edit @sheet, edit @ledger, tide_now, End(vec2(90, 40), :spent, @end.nature, 0))
}

test "cracks are given from 45 to 110 specks of reach" {
  var rng = random.new(1)
  reaches = List.filled_by(5000, _ => Nature.random(0, edit rng).reach).sorted()
  expect 45 <= reaches[0] < 47 and 108 < reaches[4999] <= 110
}

test "the tide carries a crack just as far as its reach, and then it freezes shut" {
  set_time_limit(2m)
  reach: F32 = each(45, 110)
  var bench = Bench(reach)
  var travel: F32 = 0
  while not bench.end.is_healed() and bench.ledger.now < 8 * tide.steps_per_day {
    from = bench.end.tip
    bench.step(100)
    travel += (bench.end.tip - from).length()
  }

  expect (travel - reach).abs() < 0.1
  expect bench.end.is_healed() and broken_bonds(bench.sheet).is_empty()
}

test "a crack waits a day and a half for the tide, and after that no tide moves it" {
  var bench = Bench(45)
  resting_place = bench.end.tip
  for _ in 0..1259 { bench.step(0) }
  expect bench.end.drive is :tide(_)

  bench.step(0)
  expect bench.end.drive is :spent

  for _ in 0..100 { bench.step(100) }
  expect bench.end.tip == resting_place and bench.end.is_healed()
}

pub fn step_head(edit crack: Crack, edit sheet: Sheet, edit ledger: Ledger) {
  crack.head.step(edit sheet, edit ledger, Tide(0, 0), crack.tail)
}

type Move = straight | swerved

// Steps an end, and checks any move that the tide gives it against the sheet that its tip saw.
fn checked_move(
  edit end: End,
  other: End,
  edit sheet: Sheet,
  edit ledger: Ledger,
  tide_now: Tide,
) -> Move? {
  from = end.tip
  way = if end.drive is :tide(side) { course(tide_now, from, side) } else { none }
  ahead = if way is some(heading) { sheet.bond_ahead(from, heading) } else { none }
  gives = ahead is some(obstacle) and sheet.is_past_limit(obstacle.bond)
  end.step(edit sheet, edit ledger, tide_now, other)

  (straight, move) = (try way, end.tip - from)
  if move == Vec2.zero() { return none }

  // A place this far from the origin is rounded by up to 0.00001.
  most_degrees: F32 = if gives { 0 } else { 46 }
  expect straight.cross(move).abs() <= move.length() * sin(most_degrees * pi / 180) + 2e-5
  expect straight.dot(move) > -2e-5
  if gives { Move.straight } else { Move.swerved }
}

test "the tide moves a tip along its course if the bond there gives, and never over 46° off it" {
  set_time_limit(2m)
  strength: Percent = each(30, 60)
  var nicked = Moon(1)
  nicked.nick(vec2(90, 50))
  var crack = copy nicked.cracks[0], sheet = Sheet(), ledger = Ledger(), moves = List<Move?>()
  for _ in 0..3 * tide.steps_per_day {
    ledger.tick()
    tide_now = Tide(ledger.now, strength)
    sheet.flex(tide_now.pull())
    moves.push(checked_move(edit crack.head, crack.tail, edit sheet, edit ledger, tide_now))
    moves.push(checked_move(edit crack.tail, crack.head, edit sheet, edit ledger, tide_now))
  }

  for kind in Move.all { expect moves.count(move => move == kind) > 100 }
}
