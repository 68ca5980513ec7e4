// Which ridge is on top in the page's picture. A ridge is blue slush when it has just frozen, and
// rusty a fifth of a day later, so one pixel tells the younger from the older.
import shading { vec2 }
import test_tabs
import ./first_day
import ./history
import ./trace { dots_added_since }
import ./visit { Visit, is_lit, is_rust, is_slush, is_trace, is_water }

with test_tabs

const crossing = first_day.clearing

fn has_frozen(moon: Moon, place: Vec2, since: Int) -> Bool {
  moon.ledger.ridges.any(
    speck => speck.frozen_at > since and speck.seam.way_to(place).length() < 0.2
  )
}

fn make_older_ridge(edit visit: Visit) {
  visit.set_both_tides(0)
  visit.run(0.02)
  visit.scratch_both(crossing - vec2(8, 0), crossing + vec2(40, 0))
}

// Its ridge runs up the window, and the camera is left close over the crossing.
fn make_younger_ridge(edit visit: Visit) {
  scratched_at = visit.twin.ledger.now
  visit.scratch_both(crossing + vec2(0, 4), crossing - vec2(0, 44))
  visit.zoom_both_in_on(crossing)

  // Open water is drawn over every ridge, so this waits until it has frozen well past the crossing.
  visit.run_until(twin => has_frozen(twin, crossing - vec2(0, 2), scratched_at))
}

fn expect_younger_on_top(visit: Visit) {
  expect visit.water() == visit.twin.ledger.reserve
  expect is_slush(visit.color_at(crossing))
  expect is_rust(visit.color_at(crossing - vec2(2, 0)))
  expect is_rust(visit.color_at(crossing + vec2(2, 0)))
}

test "of two ridges that the viewer makes, the younger is on top, and a thaw nearby leaves it so" {
  set_time_limit(20m)
  var visit = Visit()
  make_older_ridge(edit visit)
  visit.run(0.2)
  make_younger_ridge(edit visit)
  expect_younger_on_top(visit)

  // This takes a stretch out of the older ridge, so the younger one's specks move down the list.
  water = visit.water()
  visit.thaw_both(crossing + vec2(8, 0), crossing + vec2(9, 0))
  visit.run(0.02)
  expect visit.water() > water
  expect_younger_on_top(visit)

  // Lighting the older one doesn't lift it, and the crossing itself belongs to the younger.
  visit.tab.press("p")
  aside = crossing - vec2(2, 0)
  visit.point_at(aside)
  visit.draw_frame()
  expect is_lit(visit.color_at(aside)) and is_slush(visit.color_at(crossing))
  visit.point_at(crossing)
  visit.draw_frame()
  expect is_rust(visit.color_at(aside)) and is_lit(visit.color_at(crossing))
}

test "while the oldest ridges are sinking, the youngest is still on top" {
  set_time_limit(20m)
  var visit = Visit()
  oldest = visit.twin.ledger.ridges[0].frozen_at
  make_older_ridge(edit visit)

  // These use up all the water that there is to spare.
  for row in 22..68 { visit.scratch_both(vec2(36, F32(row)), vec2(124, F32(row))) }

  visit.run(0.2)
  make_younger_ridge(edit visit)
  expect_younger_on_top(visit)
  expect visit.water() <= 1000 and visit.twin.ledger.ridges[0].frozen_at > oldest
}

// How many of 60 places on a line across the ridge are rusty.
fn rust_across(visit: Visit, x: F32) -> Int {
  List
    .filled_by(60, k => vec2(x, crossing.y + F32(k - 30) / 20))
    .count(place => is_rust(visit.color_at(place)))
}

test "a scratch that heals with no tide is drawn at most half as broad at its ends as in between" {
  set_time_limit(20m)
  var visit = Visit()
  visit.set_both_tides(0)
  visit.run(0.02)
  visit.scratch_both(crossing - vec2(2, 0), crossing + vec2(12, 0))
  visit.zoom_both_in_on(crossing + vec2(4, 0))
  visit.run(2.2)
  middle = rust_across(visit, crossing.x + 4)
  for x in [crossing.x - 2.3, crossing.x + 10.8] { expect 0 < rust_across(visit, x) <= middle / 2 }
}

// The ice is bare here too, and clear of the controls while they offer Clear trace.
const traced = vec2(64, 41)

// Scratches the ice and takes that back. Returns the place of one of the dots that it leaves.
fn leave_trace(edit visit: Visit) -> Vec2 {
  visit.set_both_tides(0)
  visit.run(0.02, is_drawn: false)
  visit.scratch_both(traced - vec2(8, 0), traced + vec2(20, 0))
  visit.run(0.4, is_drawn: false)
  all = dots_added_since(history.old_moon().ledger.now, visit.twin)

  visit.rewind_to(0)
  visit.tab.click("Meteors")
  visit.tab.click("Go on from here")
  visit.twin = history.old_moon()
  visit.set_both_tides(0)
  visit.run(0.02, is_drawn: false)
  all.min_by(dot => (dot - traced).length()) else panic("there's no trace")
}

test "the trace is dotted, shows by day, by night, with Bonds and in the past, and can be cleared" {
  set_time_limit(20m)
  var visit = Visit()
  expect not visit.tab.is_visible("Clear trace")
  dot = leave_trace(edit visit)
  visit.zoom_both_in_on(dot)
  visit.run(0.25)
  expect is_trace(visit.color_at(dot)) and is_trace(visit.color_at(dot + vec2(0.9, 0)))
  expect not is_trace(visit.color_at(dot + vec2(0.45, 0)))

  visit.thaw_both(dot, dot + vec2(1, 0))
  visit.run(0.5)
  expect visit.hour() > 0.99 and is_trace(visit.color_at(dot))

  // With no tide the ice lies still, so the dot is at the same pixel at every stop.
  visit.rewind_to(5)
  visit.tab.click("Bonds")
  visit.draw_frame()
  expect [-0.9, 0, 0.9].any(along => is_trace(visit.color_at(dot + vec2(F32(along), 0))))

  visit.tab.click("Bonds")
  (heading, words) = (visit.heading(), visit.words())
  visit.tab.click("Clear trace")
  visit.draw_frame()
  expect not is_trace(visit.color_at(dot)) and not visit.tab.is_visible("Clear trace")
  expect visit.heading() == heading and visit.words() == words
}

test "a crack that opens across the trace covers it, and so does its ridge" {
  set_time_limit(20m)
  var visit = Visit()
  dot = leave_trace(edit visit)
  visit.zoom_both_in_on(dot)
  visit.scratch_both(dot + vec2(0, 2), dot - vec2(0, 6))
  visit.run(0.04)
  expect is_water(visit.color_at(dot)) and is_trace(visit.color_at(dot + vec2(1.8, 0)))

  visit.run(2.2)
  expect is_rust(visit.color_at(dot)) and is_trace(visit.color_at(dot + vec2(1.8, 0)))
}
