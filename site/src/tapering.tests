// Where a ridge narrows, and where it doesn't.
import shading { Vec2, direction, vec2 }
import ./bare_moon { drag, middle, run_until, tideless }
import ./moon { Moon }
import ./seam { Seam }

// The ridge's seams, in order along a straight crack.
fn seams_toward(moon: Moon, way: Vec2) -> List<Seam> {
  var seams = moon.ledger.ridges.map(speck => speck.seam)
  seams.sort_with((a, b) => a.middle().dot(way) < b.middle().dot(way))
  seams
}

test "with no tide, a nick or a scratch heals into a ridge that narrows toward both its ends" {
  set_time_limit(2m)
  length: F32 = each(0, 8, 30, 80)
  var way = direction(each(0, 1.1, 4)), moon = tideless()
  if length == 0 {
    moon.touch(:nick(middle + way * 9))
    way = direction(moon.tide().bearing).perpendicular()
  } else {
    drag(edit moon, [middle, middle + way * length], 20)
  }

  run_until(edit moon, 1.8)
  expect moon.cracks.is_empty()
  breadths = seams_toward(moon, way).map(seam => seam.breadth)
  half = breadths.size / 2
  for side in [breadths[..=half].list(), breadths[half..].reversed()] {
    expect side[0] <= breadths[half] / 2

    // It widens without a dip for as far as it's under half as broad.
    for k in 1..side.count(breadth => breadth <= breadths[half] / 2) {
      expect side[k - 1] <= side[k]
    }
  }
}

test "a ridge has no waist where the tide carried on from a nick, or from the start of a scratch" {
  var moon = Moon(1)
  if each(true, false) {
    moon.touch(:nick(middle))
  } else {
    drag(edit moon, [middle, middle + vec2(0, 30)], 20)
  }

  run_until(edit moon, 2)
  near =
    moon.ledger.ridges.map(speck => speck.seam).filter(seam => seam.way_to(middle).length() < 6)
  expect near.size > 20 and near.all(seam => seam.breadth == near[0].breadth)
}
