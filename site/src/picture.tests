// Which ridge is on top in the page's picture. A ridge is blue slush when it has just frozen, and
// rusty a fifth of a day later, so one pixel tells the younger from the older.
import shading { vec2 }
import test_tabs
import ./visit { Visit, is_rust, is_slush }

with test_tabs

// The ice is bare here, and none of the first cracks passes over it.
const crossing = vec2(70, 72)

fn has_frozen(moon: Moon, place: Vec2, since: Int) -> Bool {
  moon.ledger.ridges.any(
    speck => speck.frozen_at > since and speck.seam.way_to(place).length() < 0.2
  )
}

fn make_older_ridge(edit visit: Visit) {
  visit.set_tide(0)
  visit.run(0.02)
  visit.scratch(crossing - vec2(8, 0), crossing + vec2(40, 0))
}

// Its ridge runs up the window, and the camera is left close over the crossing.
fn make_younger_ridge(edit visit: Visit) {
  scratched_at = visit.twin.ledger.now
  visit.scratch(crossing + vec2(0, 4), crossing - vec2(0, 44))
  visit.zoom_in_on(crossing)

  // Open water is drawn over every ridge, so this waits until it has frozen well past the crossing.
  visit.run_until(twin => has_frozen(twin, crossing - vec2(0, 2), scratched_at))
}

fn expect_younger_on_top(visit: Visit) {
  expect visit.figure(".water") == visit.twin.ledger.reserve
  expect is_slush(visit.color_at(crossing))
  expect is_rust(visit.color_at(crossing - vec2(2, 0)))
  expect is_rust(visit.color_at(crossing + vec2(2, 0)))
}

test "of two ridges that the viewer makes, the younger is on top, and a thaw nearby leaves it so" {
  set_time_limit(20m)
  var visit = Visit()
  make_older_ridge(edit visit)
  visit.run(0.2)
  make_younger_ridge(edit visit)
  expect_younger_on_top(visit)

  // This takes a stretch out of the older ridge, so the younger one's specks move down the list.
  water = visit.figure(".water")
  visit.thaw(crossing + vec2(8, 0), crossing + vec2(9, 0))
  visit.run(0.02)
  expect visit.figure(".water") > water
  expect_younger_on_top(visit)
}

test "while the oldest ridges are sinking, the youngest is still on top" {
  set_time_limit(20m)
  var visit = Visit()
  oldest = visit.twin.ledger.ridges[0].frozen_at
  make_older_ridge(edit visit)

  // These use up all the water that there is to spare.
  for row in 22..68 { visit.scratch(vec2(36, F32(row)), vec2(124, F32(row))) }

  visit.run(0.2)
  make_younger_ridge(edit visit)
  expect_younger_on_top(visit)
  expect visit.figure(".water") <= 1000 and visit.twin.ledger.ridges[0].frozen_at > oldest
}

// How many of 60 places on a line across the ridge are rusty.
fn rust_across(visit: Visit, x: F32) -> Int {
  List
    .filled_by(60, k => vec2(x, crossing.y + F32(k - 30) / 20))
    .count(place => is_rust(visit.color_at(place)))
}

test "a scratch that heals with no tide is drawn at most half as broad at its ends as in between" {
  set_time_limit(20m)
  var visit = Visit()
  visit.set_tide(0)
  visit.run(0.02)
  visit.scratch(crossing - vec2(2, 0), crossing + vec2(12, 0))
  visit.zoom_in_on(crossing + vec2(4, 0))
  visit.run(2.2)
  middle = rust_across(visit, crossing.x + 4)
  for x in [crossing.x - 2.3, crossing.x + 10.8] { expect 0 < rust_across(visit, x) <= middle / 2 }
}
