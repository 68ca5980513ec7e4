// How a scratch follows the hand, without the page.
import math { tau }
import shading { Vec2, direction, vec2 }
import ./bare_moon { Move, drag, in_window, middle, run_until, tideless }
import ./lattice
import ./moon { Moon, step_scratch }
import ./openings
import ./paths { distance_to_path, distance_to_stroke, places_along }
import ./seam { Seam }
import ./thaw { Thaw }

test "a scratch follows the hand, and is left to the tide when it's let go" {
  var moon = Moon(1)
  moon.touch(:start_scratch(middle, middle + vec2(20, 0)))
  run_until(edit moon, 0.03)
  moon.touch(:scratch_on(middle + vec2(20, 0), middle + vec2(20, 15)))
  run_until(edit moon, 0.06)
  expect (moon.cracks[0].head.tip - (middle + vec2(20, 15))).length() < 0.5

  moon.touch(:let_go)
  run_until(edit moon, 1)
  expect moon.cracks[0].head.tip.y > middle.y + 22
}

test "a quick swipe down the window scratches the ice that it passed over" {
  (top, bottom) = (vec2(90, 20), vec2(90, 90))
  var moon = Moon(1)
  moon.touch(:start_scratch(top, top + vec2(0, 10)))
  for frame in 1..7 {
    moon.step()
    hand = top + vec2(0, 10) * F32(frame)
    moon.touch(:scratch_on(hand, hand + vec2(0, 10)))
  }

  for _ in 0..60 { moon.step() }
  expect (moon.cracks[0].head.tip - bottom).length() < 0.5
}

// Drags through these places, slowly enough for the tip to keep up.
fn scratched(path: [Vec2]) -> Moon {
  var moon = Moon(1)
  moon.touch(:start_scratch(path[0], path[0]))
  for k in 1..path.size {
    moon.touch(:scratch_on(path[k - 1], path[k]))
    for _ in 0..30 { step_scratch(edit moon) }
  }

  moon
}

test "a scratch that goes back around its own corner opens nothing across the corner" {
  (start, corner, end) = (vec2(79.7, 50), vec2(79.7, 62), vec2(91.7, 62))
  head = scratched([start, corner, end, corner, start, start - vec2(0, 5)]).cracks[0].head
  expect head.openings.size > 50
  expect head.openings.all(opening => opening.seam.way_to(start + vec2(6, 6)).length() > 5)
}

test "however a scratch doubles back, what it opens is on its path, and a thaw there would melt it" (
  corners: [(u8, u8); 3],
) {
  out = corners.map(((x, y)) => in_window(x, y) / 6)
  path = out[..] + out.reversed() + [out[0] - 5]
  moves = List.filled_by(path.size - 1, k => (path[k], path[k + 1]))
  for gap in openings.gaps(scratched(path)) {
    for at in [gap.seam.from, gap.seam.middle(), gap.seam.to] {
      expect moves.any(((from, to)) => distance_to_stroke(at, from, to) < 2)
      expect Thaw { stroke: Seam { from: at, to: at } }.melts(gap.seam)
    }
  }
}

test "at any speed, a scratch's tip stays among the pointer's places, and ends at the last one" (
  first: Move,
  moves: [Move; 4],
) {
  start = in_window(first.x, first.y)
  var moon = Moon(1), hand = start, least = start, most = start
  for k, move in moves {
    to = in_window(move.x, move.y)
    turn = if move.has_turned { lattice.size } else { Vec2.zero() }
    moon.touch(if k == 0 { :start_scratch(hand, to) } else { :scratch_on(hand + turn, to + turn) })
    (hand, least, most) = (to, least.min(to), most.max(to))

    for _ in 0..if k == 3 { 400 } else { Int(move.steps % 16) } {
      step_scratch(edit moon)
      tip = moon.cracks[0].head.tip
      expect (tip - tip.max(least).min(most)).length() < 0.01
    }
  }

  expect (moon.cracks[0].head.tip - hand).length() < 0.51
}

// Each point of these paths has a ridge within 2 specks, and the other way around.
fn expect_to_heal_along(edit moon: Moon, paths: [List<Vec2>]) {
  run_until(edit moon, 2)
  expect moon.cracks.is_empty()

  seams = moon.ledger.ridges.map(speck => speck.seam)
  for place in paths.flat_map(path => places_along(path, 0.25)) {
    expect seams.any(seam => seam.way_to(place).length() <= 2)
  }

  for place in seams.flat_map(seam => [seam.from, seam.middle(), seam.to]) {
    expect paths.any(path => distance_to_path(place, path) <= 2)
  }
}

const zed: List<Vec2> = [vec2(60, 35), vec2(120, 35), vec2(60, 65), vec2(120, 65)]

fn ring() -> List<Vec2> {
  List.filled_by(121, k => middle + direction(F32(k) * tau / 120) * 20)
}

test "a quick Z or ring is cut within a second of the lift, and heals into just what was drawn" {
  (path, steps) = each((zed, 30), (ring(), 15))
  var moon = tideless()
  drag(edit moon, path, steps)
  for _ in 0..60 { moon.step() }
  expect moon.open_ends().all(end => end.drive is :tide(_))
  expect_to_heal_along(edit moon, [path])
}

test "a second scratch leaves the first to finish, and nothing opens between the two" {
  line: List<Vec2> = [vec2(20, 80), vec2(50, 80)]
  var moon = tideless()
  drag(edit moon, zed, 30)
  moon.step()
  drag(edit moon, line, 10)
  expect_to_heal_along(edit moon, [zed, line])
}

// What the viewer does next, while the scratch may still be being cut.
type Sequel = nothing | nick | scratch | thaw

test "at any speed, and whatever comes next, a scratch is cut along its whole path and in order" (
  first: Move,
  moves: [Move; 4],
  sequel: Sequel,
) {
  path = ([first][..] + moves[..]).map(move => in_window(move.x, move.y) / 4)
  var moon = Moon(1)
  for k, move in moves {
    turn = if move.has_turned { lattice.size } else { Vec2.zero() }
    (from, to) = (path[k], path[k + 1])
    moon.touch(if k == 0 { :start_scratch(from, to) } else { :scratch_on(from + turn, to + turn) })
    for _ in 0..move.steps % 16 { step_scratch(edit moon) }
  }

  moon.touch(:let_go)
  match sequel {
    :nothing => {}
    :nick => moon.touch(:nick(middle))
    :scratch => {
      moon.touch(:start_scratch(middle, middle + 1))
      moon.touch(:scratch_on(middle + 1, middle + 9))
    }
    :thaw => moon.touch(:thaw(path[0], path[4]))
  }

  while moon.cracks[0].head.drive is not :tide(_) { step_scratch(edit moon) }
  expect (moon.cracks[0].head.tip - path[4]).length() < 0.51

  // The ledger's clock has stood still, so all that it cut is still open.
  seams = moon.cracks[0].head.openings.map(opening => opening.seam)
  places = places_along(path, 0.5)
  var reached = 0
  for seam in seams {
    ahead = places[reached..].find_where(place => (place - seam.to).length() <= 2)
    expect ahead is not none
    reached += ahead else 0
  }

  for place in places {
    is_near_start = (place - path[0]).length() <= 2
    expect is_near_start or seams.any(seam => seam.way_to(place).length() <= 2)
  }
}
