// Which ridge lights up in the page's picture, and what age the hint gives it.
import shading { Vec2, vec2 }
import test_tabs { TestColor, css, wait }
import ./history
import ./visit { Visit, Words, is_about, is_lit, is_trace, rewind_hint, usual_hint }

with test_tabs

test "an old scar lights from end to end, and its age is that of the place that's pointed at" {
  set_time_limit(20m)
  visit = Visit.undrawn(width: 1280, height: 800)
  visit.rewind_to(0)
  scars = [vec2(94, 33), vec2(86, 68), vec2(67, 29)]
  for (place, days) in [(scars[0], "18.5"), (scars[1], "20.6")] {
    visit.point_at(place)
    expect visit.next_hint() == "This ridge froze here {days} days ago."
    expect visit.lit_among(scars) == scars[..2]
  }
}

fn on_bare_ice() -> Visit {
  var visit = Visit(width: 1280, height: 800)
  visit.set_both_tides(0)
  visit.run_until(twin => twin.cracks.is_empty(), is_drawn: false)

  // The window doesn't show the whole shell, so the globe is rolled twice, and then back.
  visit.tab.press("t")
  here = (340.0, 350.0)
  there = (940.0, 650.0)
  zigzag = List.filled_by(40, k => (1 + F64(k) * 32.7, if k % 2 == 0 { 799.0 } else { 190.0 }))
  for turn in 0..3 {
    if turn > 0 { visit.roll_both(here, there) }
    visit.drag_on_page(zigzag)
  }

  for _ in 0..2 { visit.roll_both(there, here) }
  visit.tab.press("t")
  for y in 0..100 by 5 { visit.twin.touch(:thaw(vec2(0, F32(y)), vec2(180, F32(y)))) }
  visit.run(0.02, is_drawn: false)
  expect visit.ice() == 18_000 and visit.crack_words() == "No open cracks"
  visit
}

// At the usual speed, that's ten frames of six steps.
fn drag_for_a_second(edit visit: Visit, y: F32) {
  visit.tab.press("h")
  visit.point_at(vec2(60, y))
  visit.tab.pointer_down()
  for frame in 1..=10 {
    visit.point_at(vec2(60 + F32(frame) * 6, y))
    wait(100ms)
    for _ in 0..6 { visit.twin.step() }
  }

  visit.tab.pointer_up()
  visit.tab.press("h")
}

// The first runs along y = 40, and the second was begun a day later along y = 60. It's paused three
// days after that.
fn with_two_ridges() -> Visit {
  var visit = on_bare_ice()
  drag_for_a_second(edit visit, 40)
  visit.run(0.92, is_drawn: false)
  drag_for_a_second(edit visit, 60)
  visit.run(2.92, is_drawn: false)
  visit.tab.press("p")
  visit
}

const first: List<Vec2> = [vec2(65, 40), vec2(90, 40), vec2(115, 40)]
const second: List<Vec2> = [vec2(65, 60), vec2(90, 60), vec2(115, 60)]
const both = first + second

fn colors_of(visit: Visit) -> List<TestColor> {
  visit.draw_frame()
  both.map(place => visit.color_at(place))
}

fn expect_each_ridge_to_light_alone(visit: Visit) {
  visit.point_at(vec2(90, 40))
  expect is_about(visit.next_age(), 38, within: 1) and visit.lit_among(both) == first
  visit.point_at(vec2(115, 40))
  expect is_about(visit.next_age(), 23, within: 1)
  visit.point_at(vec2(90, 60))
  expect is_about(visit.next_age(), 28, within: 1) and visit.lit_among(both) == second
  visit.point_at(vec2(90, 41.5))
  expect is_about(visit.next_age(), 38, within: 1) and visit.lit_among(both) == first
}

fn expect_light_to_go_out(visit: Visit, unlit: List<TestColor>) {
  for elsewhere in 0..3 {
    visit.point_at(vec2(90, 40))
    expect is_about(visit.next_age(), 38, within: 1)
    match elsewhere {
      0 => visit.point_at(vec2(90, 44))
      1 => visit.point_at_sky()
      else => visit.tab.hover(css(".balance"))
    }

    expect visit.next_hint() == usual_hint and colors_of(visit) == unlit
  }

  visit.point_at(vec2(90, 40))
  for key in ["b", "t"] {
    visit.tab.press(key)
    expect visit.next_age() is none and visit.lit_among(both).is_empty()
    visit.tab.press(key)
    expect is_about(visit.next_age(), 38, within: 1)
  }
}

fn expect_parted_ridge_to_light_whole(visit: Visit) {
  visit.tab.press("t")
  visit.touch_page([vec2(90, 40)])
  visit.tab.press("t")
  visit.point_at(vec2(90, 40))
  expect visit.next_hint() == usual_hint
  visit.point_at(vec2(70, 40))
  expect visit.lit_among(both + [vec2(70, 40), vec2(110, 40)])
    == [vec2(65, 40), vec2(115, 40), vec2(70, 40), vec2(110, 40)]
}

test "of two scratches, the mouse lights just the one that it's at, even when a thaw has parted it" {
  set_time_limit(20m)
  visit = with_two_ridges()
  visit.point_at_sky()
  (unlit, figures) = (colors_of(visit), visit.words())
  expect_each_ridge_to_light_alone(visit)
  expect_light_to_go_out(visit, unlit)
  expect visit.is_on("Pause") and visit.words() == figures
  expect_parted_ridge_to_light_whole(visit)
}

fn rewind_by(visit: Visit, stops: Int) {
  visit.tab.press("r")
  now = visit.tab.value("Time").to_int() else panic("there's no time")
  visit.tab.type("Time", "{now - stops}")
}

test "in the past a finger lights a ridge until Rewind ends, and a ridge that's dropped doesn't light" {
  set_time_limit(20m)
  visit = with_two_ridges()
  visit.point_at(vec2(90, 60))
  figures = visit.words()
  rewind_by(visit, 20)
  visit.tap_finger_on(vec2(90, 60))
  expect is_about(visit.next_age(), 18, within: 1) and visit.lit_among(both) == second
  visit.tap_finger_on(vec2(90, 50))
  expect visit.next_hint() == rewind_hint
  visit.tap_finger_on(vec2(90, 60))
  expect is_about(visit.next_age(), 18, within: 1)
  visit.tab.press("r")
  expect visit.next_hint() == usual_hint and visit.lit_among(both).is_empty()
  expect visit.is_on("Pause") and visit.words() == figures

  // This is a fifth of a day before the second drag.
  rewind_by(visit, 64)
  visit.tap_finger_on(vec2(90, 40))
  expect is_about(visit.next_age(), 6, within: 1)
  visit.go_on()
  expect visit.next_hint() == usual_hint and visit.crack_words() == "1 crack at rest"
  visit.point_at(vec2(90, 60))
  expect visit.next_hint() == usual_hint and visit.lit_among(both).is_empty()
  expect List.filled_by(9, k => visit.color_at(vec2(90 + F32(k) / 9, 60))).any(is_trace)
  visit.point_at(vec2(90, 40))
  expect visit.lit_among([first[1], second[1]]) == [first[1]]
}

// The figures at a stop, and the picture of the ridges and bonds along some places.
fn looks_at_stop(visit: Visit, stop: Int, places: [Vec2]) -> (Text, Words, List<TestColor>) {
  visit.rewind_to(stop)
  visit.tab.press("b")
  visit.draw_frame()
  visit.tab.press("b")
  (visit.heading(), visit.words(), places.map(place => visit.color_at(place)))
}

fn last_stop_of(visit: Visit) -> Int {
  (visit.twin.ledger.now - history.old_moon().ledger.now) / 42
}

// The middle of every fourth seam. The twin has no ridge but the nick's.
fn frozen_since(visit: Visit, step: Int) -> List<Vec2> {
  specks = visit.twin.ledger.ridges.filter(speck => speck.frozen_at > step)
  specks.chunks(4).map(chunk => chunk[0].seam.middle())
}

test "under a mouse that's left on a nick, the light grows with the ridge, and changes nothing" {
  set_time_limit(20m)
  var visit = on_bare_ice()

  // This whole pixel is the nearest to (90, 50), and the twin is nicked at just the same place. The
  // new tide doesn't stretch the page's picture until the next frame.
  pixel = (640.0, 446.0)
  nick = visit.place_at(pixel)
  visit.set_both_tides(60)
  visit.drag_on_page([pixel])
  visit.twin.touch(:nick(nick))
  after_nick = last_stop_of(visit) + 1

  var ages = List<Int>(), since = 0
  for days in [1.5, 1.0] {
    visit.run(days)
    expect visit.water() == visit.twin.ledger.reserve
    fresh = frozen_since(visit, since)
    expect fresh.any(place => place.x < nick.x) and fresh.any(place => place.x > nick.x)
    expect fresh.all(place => is_lit(visit.color_at(place)))
    for end in visit.twin.open_ends() {
      expect not is_lit(visit.color_at(end.openings[end.openings.size / 2].seam.middle()))
    }

    since = visit.twin.ledger.now
    ages.push(visit.next_age() else panic("nothing is lit"))
    for _ in 0..18 { visit.twin.step() }
  }

  expect is_about(ages[1] - ages[0], 10, within: 1)

  // The same days are run again, with the mouse in the sky.
  places = frozen_since(visit, 0) + visit.twin.open_ends().map(end => end.tip)
  pointed = looks_at_stop(visit, last_stop_of(visit), places)
  visit.tab.type("Time", "{after_nick}")
  visit.tab.click("Go on from here")
  visit.tab.click("Clear trace")
  visit.point_at_sky()
  wait(13s)
  expect looks_at_stop(visit, last_stop_of(visit), places) == pointed
}
