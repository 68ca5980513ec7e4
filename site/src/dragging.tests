// Which ice a drag on the page works on. Drags that leave the window, or use the right button, are
// in test/outside_window.py.
import random { Rng }
import test_tabs { becomes_true, wait }
import ./camera { Camera }
import ./first_day
import ./history
import ./lattice
import ./paths { ice_crossed }
import ./visit { Pixel, Visit, canvas, is_about }

with test_tabs

const by_the_sky: List<Pixel> = [(300, 270), (300, 100), (1000, 100), (1000, 400)]

// The same path, in this many moves from each corner to the next.
fn slowly(path: [Pixel], moves: Int) -> List<Pixel> {
  var pixels: List<Pixel> = [path[0]]
  for k in 1..path.size {
    ((x, y), (next_x, next_y)) = (path[k - 1], path[k])
    for move in 1..=moves {
      share = F64(move) / F64(moves)
      pixels.push((x + (next_x - x) * share, y + (next_y - y) * share))
    }
  }

  pixels
}

// How many specks a drag melts on the moon that the page opens with.
fn melted_by(visit: Visit, path: [Pixel]) -> Int {
  visit.rewind_to(0)
  visit.go_on()
  visit.drag_on_page(path)
  wait(100ms)
  first_day.ice - visit.ice()
}

test "a thaw melts up to the horizon, nothing from the sky, and goes on where it comes back" {
  set_time_limit(20m)
  visit = Visit.undrawn(width: 1280, height: 800)
  visit.tab.press("t")
  for moves in [1, 20] {
    [up, across, down] = [2, 3, 4].map(k => melted_by(visit, slowly(by_the_sky[..k], moves)))
      else panic("there are three")
    expect is_about(down, 102, within: 5) and is_about(up, 46, within: 5) and across == up
  }
}

// Whether the ridge at a pixel froze during the visit. Every old scar is older than this.
fn has_new_ridge_at(visit: Visit, pixel: Pixel) -> Bool {
  visit.tab.point_at(canvas, pixel.0, pixel.1)
  visit.next_age() is some(tenths) and tenths < 20
}

test "a scratch ends at the horizon, and one that comes back is a new crack" {
  set_time_limit(20m)
  var visit = Visit.undrawn(width: 1280, height: 800)
  visit.set_both_tides(0)
  expect becomes_true(20s, () => visit.crack_words() == "No open cracks")
  visit.drag_on_page(by_the_sky)
  wait(100ms)
  expect visit.crack_words() == "2 cracks running"

  // This one heals though the pointer is still down, and the rest of its drag doesn't end a pause.
  visit.tab.point_at(canvas, 100, 400)
  visit.tab.pointer_down()
  visit.tab.point_at(canvas, 100, 100)
  expect becomes_true(20s, () => visit.crack_words() == "No open cracks")
  visit.tab.press("p")
  visit.tab.point_at(canvas, 200, 50)
  visit.tab.pointer_up()
  expect visit.is_on("Pause")

  up: List<Pixel> = [(300, 265), (300, 245)]
  down: List<Pixel> = [(1000, 250), (1000, 300), (1000, 390)]
  places = (up + down).map(pixel => visit.place_at(pixel))
  for crack in [up, down] {
    expect has_new_ridge_at(visit, crack[0])
    expect visit.lit_among(places) == crack.map(pixel => visit.place_at(pixel))
  }

  for pixel in [(300.0, 233.0), (1000, 237)] { expect has_new_ridge_at(visit, pixel) }

  for pixel in [(450.0, 211.0), (640, 201), (850, 213)] {
    expect not has_new_ridge_at(visit, pixel)
  }
}

// It begins on the ice, and about half of its corners are in the sky.
fn random_path(edit rng: Rng) -> List<Pixel> {
  var path: List<Pixel> = [(F64(rng.below(1280)), F64(300 + rng.below(300)))]
  for _ in 0..1 + rng.below(4) {
    y = if rng.chance(0.5) { rng.below(240) } else { 200 + rng.below(600) }
    path.push((F64(rng.below(1280)), F64(y)))
  }

  path
}

test "any drag melts just what it passes over, or cuts one crack each time that it's on the ice" {
  set_time_limit(20m)
  visit = Visit.undrawn(width: 1280, height: 800)
  moon = history.old_moon()
  camera = Camera { pull: moon.tide().pull() }
  var rng = random.new(1)
  for _ in 0..16 {
    path = random_path(edit rng)
    crossed = ice_crossed(camera, path.map(pixel => visit.spot_of(pixel)))
    places = crossed.flat_map(each_time => each_time)
    distances = moon.ledger.ridges.filter_map(
      speck => places.map(place => lattice.way(place, speck.seam.middle()).length()).min()
    )

    // A thaw reaches 5 specks.
    visit.tab.press("t")
    melted = melted_by(visit, path)
    expect distances.count(it => it < 4.5) <= melted <= distances.count(it => it < 5.5)

    visit.tab.press("t")
    expect melted_by(visit, path) == 0
    expect visit.crack_words() == "{first_day.cracks + crossed.size} cracks running"
  }
}

test "a drag that comes back from the sky thaws or scratches as Thaw is set then" {
  set_time_limit(20m)
  (is_thawing_first, ice) = each((false, 21_164), (true, 21_174))
  visit = Visit.undrawn(width: 1280, height: 800)
  if is_thawing_first { visit.tab.press("t") }
  for k, (x, y) in by_the_sky {
    visit.tab.point_at(canvas, x, y)
    if k == 0 { visit.tab.pointer_down() }
    if k == 1 { visit.tab.press("t") }
  }

  visit.tab.pointer_up()
  wait(100ms)
  expect visit.crack_words() == "{first_day.cracks + 1} cracks running"
    and is_about(visit.ice(), ice, within: 5)
}

test "lifting a scratch ends a pause, and lifting a thaw doesn't" {
  set_time_limit(20m)
  visit = Visit.undrawn(width: 1280, height: 800)
  for is_thawing in [false, true] {
    if is_thawing { visit.tab.press("t") }
    visit.tab.point_at(canvas, 500, 400)
    visit.tab.pointer_down()
    visit.tab.point_at(canvas, 600, 400)
    visit.tab.press("p")
    wait(100ms)
    expect visit.is_on("Pause")
    visit.tab.pointer_up()
    expect visit.is_on("Pause") == is_thawing
  }
}

test "an arrow key during a scratch cuts across the ice that slides under the pointer" {
  set_time_limit(20m)
  var visit = Visit.undrawn(width: 1280, height: 800)
  visit.set_both_tides(0)
  visit.tab.point_at(canvas, 500, 400)
  visit.tab.pointer_down()
  visit.tab.point_at(canvas, 500, 450)
  visit.tab.press_in(canvas, "left")
  visit.tab.point_at(canvas, 500, 500)
  visit.tab.pointer_up()

  // The key carried the first part of the scratch to the right, by a tenth of the window.
  expect becomes_true(20s, () => visit.crack_words() == "No open cracks")
  for pixel in [(628.0, 425.0), (564, 450), (500, 475)] { expect has_new_ridge_at(visit, pixel) }
}
