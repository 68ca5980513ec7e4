import math { tau }
import shading { vec2 }
import ./crack { step_head }
import ./ledger { ledger_with }
import ./openings
import ./paths { distance_to_path, distance_to_stroke, places_along }
import ./sheet { SheetState, broken_bonds, excess_of, sheet_state }

const middle = vec2(90, 50)

// All that a moon holds, as a value that can be kept and compared.
pub data MoonState {
  sheet: SheetState,
  rest: (Ledger, List<Crack>, Shower, List<Thaw>, RidgeId),
  settings: (Percent, Vec2?),
  luck: u64,
}

pub fn state_of(moon: Moon) -> MoonState {
  var rng = copy moon.rng
  MoonState {
    sheet: sheet_state(moon.sheet),
    rest: (moon.ledger, moon.cracks, moon.shower, moon.thaws, moon.next_ridge),
    settings: (moon.strength, moon.meteor_aim),
    luck: rng.next(),
  }
}

// A failing `expect` of two states would print every speck.
pub fn is_in_state(moon: Moon, state: MoonState) -> Bool { state_of(moon) == state }

fn run_until(edit moon: Moon, day: F64) {
  while F64(moon.ledger.now) < day * tide.steps_per_day { moon.step() }
}

fn nicked(strength: Percent = usual_strength, seed: Int = 1, at: Vec2 = middle) -> Moon {
  var moon = Moon(seed)
  moon.strength = strength
  moon.nick(at)
  moon
}

fn heading(moon: Moon) -> Vec2 {
  (moon.cracks[0].head.last.to - moon.cracks[0].head.last.from).normalize_or_zero()
}

test "a crack curves while the pull is strong, pauses as it eases, and sets off at a new angle" {
  (seed, at) = each((1, middle), (2, vec2(31, 77)), (3, vec2(179, 99)))
  var moon = nicked(seed: seed, at: at)
  run_until(edit moon, 0.1)
  nick_end = moon.cracks[0].head.tip
  run_until(edit moon, 0.45)
  early = heading(moon)

  run_until(edit moon, 0.88)
  (late, resting_place) = (heading(moon), moon.cracks[0].head.tip)
  expect (resting_place - nick_end).length() > 8
  expect early.cross(late) > 0.4

  run_until(edit moon, 1.12)
  expect moon.cracks[0].head.tip == resting_place

  while (moon.cracks[0].head.tip - resting_place).length() < 2 { moon.step() }
  expect late.cross(heading(moon)) < -0.5
}

test "each bond that the tide breaks is longer than its limit allows" {
  var moon = nicked(), broken = 0
  run_until(edit moon, 0.1)
  while moon.ledger.now < tide.steps_per_day {
    moon.step()
    for opening in moon.open_ends().flat_map(end => end.openings) {
      if opening.opened_at < moon.ledger.now { continue }
      expect excess_of(moon.sheet, opening.bond) > -1e-6
      broken += 1
    }
  }

  expect broken > 40
}

test "a nick is cut to its full length, wherever it's made" {
  var moon = Moon(1)
  for k in 0..40 { moon.nick(vec2(F32(k) * 4.5, 50)) }
  run_until(edit moon, 0.05)
  expect moon.cracks.size == 40 and moon.open_ends().size == 80
  expect moon.open_ends().all(end => end.drive is :tide(_) and (end.tip.y - 50).abs() > 4.4)
}

test "a stronger tide drives a crack farther in a day" {
  var gentle = nicked(strength: 45), fierce = nicked(strength: 100)
  run_until(edit gentle, 1)
  run_until(edit fierce, 1)
  expect fierce.cracks[0].head.last.along > gentle.cracks[0].head.last.along * 1.5
}

test "under a feeble tide a nick doesn't grow, and one speck freezes for each bond that it broke" {
  var moon = nicked(strength: each(0, 5))
  run_until(edit moon, 1)
  broken = broken_bonds(moon.sheet).size
  expect broken > 15 and moon.ledger.ridges.is_empty()

  run_until(edit moon, 1.8)
  expect moon.cracks.is_empty() and broken_bonds(moon.sheet).is_empty()
  expect moon.ledger.ridges.size == broken and moon.ledger.reserve == 9000 - broken
  expect moon.ledger.ridges.all(speck => (speck.seam.to - middle).length() <= 5)
}

test "when water is short, a nick still freezes shut, and the oldest ridges sink to pay for it" {
  reserve = each(0, 1000, 1005)
  var moon = Moon(1, ledger_with(reserve))
  moon.strength = 0
  moon.nick(middle)
  for _ in 0..20 { moon.step() }
  broken = broken_bonds(moon.sheet).size

  for _ in 0..1400 { moon.step() }
  expect broken > 15 and moon.cracks.is_empty() and broken_bonds(moon.sheet).is_empty()
  expect moon.ledger.reserve == 1000

  sunk = 1000 + broken - reserve
  expect moon.ledger.ridges[0].frozen_at == sunk + 1
}

test "a scratch follows the hand, and is left to the tide when it's let go" {
  var moon = Moon(1)
  moon.touch(:start_scratch(middle, middle + vec2(20, 0)))
  run_until(edit moon, 0.03)
  moon.touch(:scratch_on(middle + vec2(20, 0), middle + vec2(20, 15)))
  run_until(edit moon, 0.06)
  expect (moon.cracks[0].head.tip - (middle + vec2(20, 15))).length() < 0.5

  moon.touch(:let_go)
  run_until(edit moon, 1)
  expect moon.cracks[0].head.tip.y > middle.y + 22
}

test "a quick swipe down the window scratches the ice that it passed over" {
  (top, bottom) = (vec2(90, 20), vec2(90, 90))
  var moon = Moon(1)
  moon.touch(:start_scratch(top, top + vec2(0, 10)))
  for frame in 1..7 {
    moon.step()
    hand = top + vec2(0, 10) * F32(frame)
    moon.touch(:scratch_on(hand, hand + vec2(0, 10)))
  }

  for _ in 0..60 { moon.step() }
  expect (moon.cracks[0].head.tip - bottom).length() < 0.5
}

// The springs have no say in where a hand takes a tip, so this saves their cost.
fn step_scratch(edit moon: Moon) {
  step_head(edit moon.cracks[0], edit moon.sheet, edit moon.ledger)
}

// Drags through these places, slowly enough for the tip to keep up.
fn scratched(path: [Vec2]) -> Moon {
  var moon = Moon(1)
  moon.touch(:start_scratch(path[0], path[0]))
  for k in 1..path.size {
    moon.touch(:scratch_on(path[k - 1], path[k]))
    for _ in 0..30 { step_scratch(edit moon) }
  }

  moon
}

test "a scratch that goes back around its own corner opens nothing across the corner" {
  (start, corner, end) = (vec2(79.7, 50), vec2(79.7, 62), vec2(91.7, 62))
  head = scratched([start, corner, end, corner, start, start - vec2(0, 5)]).cracks[0].head
  expect head.openings.size > 50
  expect head.openings.all(opening => opening.seam.way_to(start + vec2(6, 6)).length() > 5)
}

test "meteors keep a few cracks open, and each nicks the ice where it lands" {
  var moon = Moon(1)
  moon.meteor_aim = middle
  while moon.cracks.is_empty() { moon.step() }
  expect moon.cracks[0].head.tip == moon.shower.meteors[0].at and moon.shower.meteors[0].age == 0

  run_until(edit moon, 3)
  expect 10 <= moon.open_ends().size <= 14
}

test "a thaw across the shell's join melts both sides of it, and leaves an open crack to freeze" {
  var moon = Moon(1, ledger_with(9000 - 180))
  moon.strength = 0
  moon.nick(vec2(0, 0))
  for _ in 0..20 { moon.step() }
  broken = broken_bonds(moon.sheet).size

  moon.touch(:thaw(vec2(170.5, 0.5), vec2(190.5, 0.5)))
  expect moon.ledger.ridges.map(speck => speck.seam.to.x) == List.filled_by(150, k => F32(16 + k))

  for _ in 0..1400 { moon.step() }
  expect broken > 15 and moon.cracks.is_empty() and moon.ledger.ridges.size == 150 + broken
}

test "one long move of a thaw melts the ridges along it, and none behind it" {
  var moon = Moon(1, ledger_with(9000 - 180))
  moon.touch(:thaw(vec2(20.5, 0.5), vec2(150.5, 0.5)))
  left = moon.ledger.ridges.map(speck => speck.seam.to.x)
  expect left == List.filled_by(180, k => F32(k + 1)).filter(x => x < 15.5 or x > 155.5)
}

// The window shows nearly all of the shell.
fn in_window(x: u8, y: u8) -> Vec2 { vec2(F32(x), F32(y)) / 255 * vec2(170, 88) + vec2(5, 6) }

// After a move, `steps` pass. A turn of the camera gives the same ice new coordinates.
data Move { x: u8, y: u8, steps: u8, has_turned: Bool }

test "at any speed, a scratch's tip stays among the pointer's places, and ends at the last one" (
  first: Move,
  moves: [Move; 4],
) {
  start = in_window(first.x, first.y)
  var moon = Moon(1), hand = start, least = start, most = start
  for k, move in moves {
    to = in_window(move.x, move.y)
    turn = if move.has_turned { lattice.size } else { Vec2.zero() }
    moon.touch(if k == 0 { :start_scratch(hand, to) } else { :scratch_on(hand + turn, to + turn) })
    (hand, least, most) = (to, least.min(to), most.max(to))

    for _ in 0..if k == 3 { 400 } else { Int(move.steps % 16) } {
      step_scratch(edit moon)
      tip = moon.cracks[0].head.tip
      expect (tip - tip.max(least).min(most)).length() < 0.01
    }
  }

  expect (moon.cracks[0].head.tip - hand).length() < 0.51
}

// Drags along a path at an even speed, in this many steps, and lifts.
fn drag(edit moon: Moon, path: [Vec2], steps: Int) {
  places = places_along(path, 1)
  moon.touch(:start_scratch(places[0], places[1]))
  var next = 2
  for step in 1..=steps {
    while next < places.size * step / steps {
      moon.touch(:scratch_on(places[next - 1], places[next]))
      next += 1
    }

    moon.step()
  }

  moon.touch(:let_go)
}

fn tideless() -> Moon {
  var moon = Moon(1)
  moon.strength = 0
  moon
}

// Each point of these paths has a ridge within 2 specks, and the other way around.
fn expect_to_heal_along(edit moon: Moon, paths: [List<Vec2>]) {
  run_until(edit moon, 2)
  expect moon.cracks.is_empty()

  seams = moon.ledger.ridges.map(speck => speck.seam)
  for place in paths.flat_map(path => places_along(path, 0.25)) {
    expect seams.any(seam => seam.way_to(place).length() <= 2)
  }

  for place in seams.flat_map(seam => [seam.from, seam.middle(), seam.to]) {
    expect paths.any(path => distance_to_path(place, path) <= 2)
  }
}

const zed: List<Vec2> = [vec2(60, 35), vec2(120, 35), vec2(60, 65), vec2(120, 65)]

fn ring() -> List<Vec2> {
  List.filled_by(121, k => middle + direction(F32(k) * tau / 120) * 20)
}

test "a quick Z or ring is cut within a second of the lift, and heals into just what was drawn" {
  (path, steps) = each((zed, 30), (ring(), 15))
  var moon = tideless()
  drag(edit moon, path, steps)
  for _ in 0..60 { moon.step() }
  expect moon.open_ends().all(end => end.drive is :tide(_))
  expect_to_heal_along(edit moon, [path])
}

test "a second scratch leaves the first to finish, and nothing opens between the two" {
  line: List<Vec2> = [vec2(20, 80), vec2(50, 80)]
  var moon = tideless()
  drag(edit moon, zed, 30)
  moon.step()
  drag(edit moon, line, 10)
  expect_to_heal_along(edit moon, [zed, line])
}

// The ridge's seams, in order along a straight crack.
fn seams_toward(moon: Moon, way: Vec2) -> List<Seam> {
  var seams = moon.ledger.ridges.map(speck => speck.seam)
  seams.sort_with((a, b) => a.middle().dot(way) < b.middle().dot(way))
  seams
}

test "with no tide, a nick or a scratch heals into a ridge that narrows toward both its ends" {
  set_time_limit(2m)
  length: F32 = each(0, 8, 30, 80)
  var way = direction(each(0, 1.1, 4)), moon = tideless()
  if length == 0 {
    moon.touch(:nick(middle + way * 9))
    way = direction(moon.tide().bearing).perpendicular()
  } else {
    drag(edit moon, [middle, middle + way * length], 20)
  }

  run_until(edit moon, 1.8)
  expect moon.cracks.is_empty()
  breadths = seams_toward(moon, way).map(seam => seam.breadth)
  half = breadths.size / 2
  for side in [breadths[..=half].list(), breadths[half..].reversed()] {
    expect side[0] <= breadths[half] / 2

    // It widens without a dip for as far as it's under half as broad.
    for k in 1..side.count(breadth => breadth <= breadths[half] / 2) {
      expect side[k - 1] <= side[k]
    }
  }
}

test "a ridge has no waist where the tide carried on from a nick, or from the start of a scratch" {
  var moon = Moon(1)
  if each(true, false) {
    moon.touch(:nick(middle))
  } else {
    drag(edit moon, [middle, middle + vec2(0, 30)], 20)
  }

  run_until(edit moon, 2)
  near =
    moon.ledger.ridges.map(speck => speck.seam).filter(seam => seam.way_to(middle).length() < 6)
  expect near.size > 20 and near.all(seam => seam.breadth == near[0].breadth)
}

// The ridges that have a speck within 7 specks of a place.
fn ridges_near(moon: Moon, place: Vec2) -> List<RidgeId> {
  near = moon.ledger.ridges.filter(speck => speck.seam.way_to(place).length() < 7)
  Set.of(near.map(speck => speck.seam.ridge)).keys()
}

test "each nick, scratch or meteor leaves one ridge of its own, even if they're made in one step" {
  var moon = Moon(1, ledger_with(8990))
  moon.strength = 0
  moon.meteor_aim = middle
  while moon.cracks.is_empty() { moon.step() }
  moon.meteor_aim = none
  moon.touch(:nick(vec2(40, 90)))
  moon.touch(:nick(vec2(60, 90)))
  drag(edit moon, [vec2(90, 90), vec2(130, 90)], 20)
  run_until(edit moon, 3)

  places = [vec2(5, 0), moon.shower.meteors[0].at, vec2(40, 90), vec2(60, 90), vec2(90, 90)]
  ridges = places.map(place => ridges_near(moon, place))
  expect ridges.all(near => near.size == 1) and Set.of(ridges).size == 5
  expect ridges_near(moon, vec2(130, 90)) == ridges[4]
}

// What the viewer does next, while the scratch may still be being cut.
type Sequel = nothing | nick | scratch | thaw

test "at any speed, and whatever comes next, a scratch is cut along its whole path and in order" (
  first: Move,
  moves: [Move; 4],
  sequel: Sequel,
) {
  path = ([first][..] + moves[..]).map(move => in_window(move.x, move.y) / 4)
  var moon = Moon(1)
  for k, move in moves {
    turn = if move.has_turned { lattice.size } else { Vec2.zero() }
    (from, to) = (path[k], path[k + 1])
    moon.touch(if k == 0 { :start_scratch(from, to) } else { :scratch_on(from + turn, to + turn) })
    for _ in 0..move.steps % 16 { step_scratch(edit moon) }
  }

  moon.touch(:let_go)
  match sequel {
    :nothing => {}
    :nick => moon.touch(:nick(middle))
    :scratch => {
      moon.touch(:start_scratch(middle, middle + 1))
      moon.touch(:scratch_on(middle + 1, middle + 9))
    }
    :thaw => moon.touch(:thaw(path[0], path[4]))
  }

  while moon.cracks[0].head.drive is not :tide(_) { step_scratch(edit moon) }
  expect (moon.cracks[0].head.tip - path[4]).length() < 0.51

  // The ledger's clock has stood still, so all that it cut is still open.
  seams = moon.cracks[0].head.openings.map(opening => opening.seam)
  places = places_along(path, 0.5)
  var reached = 0
  for seam in seams {
    ahead = places[reached..].find_where(place => (place - seam.to).length() <= 2)
    expect ahead is not none
    reached += ahead else 0
  }

  for place in places {
    is_near_start = (place - path[0]).length() <= 2
    expect is_near_start or seams.any(seam => seam.way_to(place).length() <= 2)
  }
}

test "however a scratch doubles back, what it opens is on its path, and a thaw there would melt it" (
  corners: [(u8, u8); 3],
) {
  out = corners.map(((x, y)) => in_window(x, y) / 6)
  path = out[..] + out.reversed() + [out[0] - 5]
  moves = List.filled_by(path.size - 1, k => (path[k], path[k + 1]))
  for gap in openings.gaps(scratched(path)) {
    for at in [gap.seam.from, gap.seam.middle(), gap.seam.to] {
      expect moves.any(((from, to)) => distance_to_stroke(at, from, to) < 2)
      expect Thaw { stroke: Seam { from: at, to: at } }.melts(gap.seam)
    }
  }
}

test "a thaw of any length melts the ridges within five specks of it, and no others" (
  first: Move,
  last: Move,
) {
  places = List.filled_by(720, k => vec2(F32(k % 36), F32(k / 36)) * 5)
  var ledger = Ledger()
  for at in places { expect ledger.freeze(Seam { from: at, to: at }) }

  // This can put both of the shell's joins in the window.
  roll = if first.has_turned { lattice.size / 2 } else { Vec2.zero() }
  (from, to) = (in_window(first.x, first.y) + roll, in_window(last.x, last.y) + roll)
  var moon = Moon(1, ledger)
  moon.touch(:thaw(from, to))
  for at in places {
    distance = distance_to_stroke(at, from, to)
    if (distance - 5).abs() > 0.001 {
      expect moon.ledger.ridges.any(speck => speck.seam.to == at) == (distance > 5)
    }
  }
}

type Act =
  | nick(u8, u8)
  | start(u8, u8)
  | lead(u8, u8)
  | let_go
  | thaw(u8, u8)
  | set_tide(Percent)
  | wait(u8)

// The touches are crowded together, so that cracks run into each other.
fn crowded(x: u8, y: u8) -> Vec2 { vec2(F32(x), F32(y)) / 8 - 10 }

// Ages the cracks without stepping the springs, which are nearly all of a step's cost.
pub fn skip(edit moon: Moon, steps: Int) {
  for _ in 0..steps { moon.ledger.tick() }
}

fn step_and_check(edit moon: Moon) {
  (began_at, were_open) = (moon.ledger.now, moon.open_ends().flat_map(end => end.openings))
  for _ in 0..16 { moon.step() }

  open = moon.open_ends().flat_map(end => end.openings)
  expect open.map(opening => opening.bond).sorted() == broken_bonds(moon.sheet)

  // The new ridge specks lie just where openings have closed, though they may have tapered.
  closed = were_open.filter(opening => not open.has(opening)).map(opening => opening.seam)
  frozen = moon.ledger.ridges.filter(speck => speck.frozen_at > began_at).map(speck => speck.seam)
  expect frozen.size == closed.size
  expect closed.all(seam => frozen.any(speck => Seam { ..speck, breadth: seam.breadth } == seam))
}

test "whatever the viewer does, the broken bonds are just those that cracks will mend, and they do" (
  acts: [Act; 8],
  is_water_short: Bool,
) {
  set_time_limit(10m)
  var moon = Moon(1, ledger_with(if is_water_short { 1000 } else { 9000 }))
  skip(edit moon, (350 - moon.ledger.now).floor_mod(tide.steps_per_day))
  for act in acts {
    match act {
      :nick(x, y) => moon.touch(:nick(crowded(x, y)))
      :start(x, y) => moon.touch(:start_scratch(crowded(x, y), crowded(y, x)))
      :lead(x, y) => moon.touch(:scratch_on(crowded(y, x), crowded(x, y)))
      :let_go => moon.touch(:let_go)
      :thaw(x, y) => moon.touch(:thaw(crowded(x, y), crowded(y, x)))
      :set_tide(strength) => moon.strength = strength
      :wait(time) => skip(edit moon, 70 + Int(time) * 10)
    }

    step_and_check(edit moon)
  }

  // The viewer lets go and takes the tide away, and everything has to heal.
  moon.touch(:let_go)
  moon.strength = 0
  for _ in 0..50 {
    if moon.cracks.is_empty() { break }
    skip(edit moon, tide.steps_per_day)
    step_and_check(edit moon)
  }

  expect moon.cracks.is_empty() and broken_bonds(moon.sheet).is_empty()
}
