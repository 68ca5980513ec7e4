// How nicks and meteors start cracks, and how the tide carries them on.
import shading { vec2 }
import ./bare_moon { drag, middle, run_until }
import ./ledger { ledger_with }
import ./sheet { excess_of }

fn nicked(strength: Percent = usual_strength, seed: Int = 1, at: Vec2 = middle) -> Moon {
  var moon = Moon(seed)
  moon.strength = strength
  moon.nick(at)
  moon
}

fn heading(moon: Moon) -> Vec2 {
  (moon.cracks[0].head.last.to - moon.cracks[0].head.last.from).normalize_or_zero()
}

test "a crack curves while the pull is strong, pauses as it eases, and sets off at a new angle" {
  (seed, at) = each((1, middle), (2, vec2(31, 77)), (3, vec2(179, 99)))
  var moon = nicked(seed: seed, at: at)
  run_until(edit moon, 0.1)
  nick_end = moon.cracks[0].head.tip
  run_until(edit moon, 0.45)
  early = heading(moon)

  run_until(edit moon, 0.88)
  (late, resting_place) = (heading(moon), moon.cracks[0].head.tip)
  expect (resting_place - nick_end).length() > 8
  expect early.cross(late) > 0.4

  run_until(edit moon, 1.12)
  expect moon.cracks[0].head.tip == resting_place

  while (moon.cracks[0].head.tip - resting_place).length() < 2 { moon.step() }
  expect late.cross(heading(moon)) < -0.5
}

test "each bond that the tide breaks is longer than its limit allows" {
  var moon = nicked(), broken = 0
  run_until(edit moon, 0.1)
  while moon.ledger.now < tide.steps_per_day {
    moon.step()
    for opening in moon.open_ends().flat_map(end => end.openings) {
      if opening.opened_at < moon.ledger.now { continue }
      expect excess_of(moon.sheet, opening.bond) > -1e-6
      broken += 1
    }
  }

  expect broken > 40
}

test "a nick is cut to its full length, wherever it's made" {
  var moon = Moon(1)
  for k in 0..40 { moon.nick(vec2(F32(k) * 4.5, 50)) }
  run_until(edit moon, 0.05)
  expect moon.cracks.size == 40 and moon.open_ends().size == 80
  expect moon.open_ends().all(end => end.drive is :tide(_) and (end.tip.y - 50).abs() > 4.4)
}

test "a stronger tide drives a crack farther in a day" {
  var gentle = nicked(strength: 45), fierce = nicked(strength: 100)
  run_until(edit gentle, 1)
  run_until(edit fierce, 1)
  expect fierce.cracks[0].head.last.along > gentle.cracks[0].head.last.along * 1.5
}

test "meteors keep a few cracks open, and each nicks the ice where it lands" {
  var moon = Moon(1)
  moon.meteor_aim = middle
  while moon.cracks.is_empty() { moon.step() }
  expect moon.cracks[0].head.tip == moon.shower.meteors[0].at and moon.shower.meteors[0].age == 0

  run_until(edit moon, 3)
  expect 10 <= moon.open_ends().size <= 14
}

// The ridges that have a speck within 7 specks of a place.
fn ridges_near(moon: Moon, place: Vec2) -> List<RidgeId> {
  near = moon.ledger.ridges.filter(speck => speck.seam.way_to(place).length() < 7)
  Set.of(near.map(speck => speck.seam.ridge)).keys()
}

test "each nick, scratch or meteor leaves one ridge of its own, even if they're made in one step" {
  var moon = Moon(1, ledger_with(8990))
  moon.strength = 0
  moon.meteor_aim = middle
  while moon.cracks.is_empty() { moon.step() }
  moon.meteor_aim = none
  moon.touch(:nick(vec2(40, 90)))
  moon.touch(:nick(vec2(60, 90)))
  drag(edit moon, [vec2(90, 90), vec2(130, 90)], 20)
  run_until(edit moon, 3)

  places = [vec2(5, 0), moon.shower.meteors[0].at, vec2(40, 90), vec2(60, 90), vec2(90, 90)]
  ridges = places.map(place => ridges_near(moon, place))
  expect ridges.all(near => near.size == 1) and Set.of(ridges).size == 5
  expect ridges_near(moon, vec2(130, 90)) == ridges[4]
}
