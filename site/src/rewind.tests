// Rewind on the page. A rewound page is compared with how it looked before, or with another visit
// that's never rewound.
import shading { vec2 }
import test_tabs { TestColor, becomes_true, css, wait }
import ./first_day
import ./visit { Visit, Words, canvas, idle_rewind_hint, rewind_hint }

with test_tabs

// All that the page says of the moon, and the picture at a dozen places on the ice.
data Looks { words: Words, colors: List<TestColor> }

fn looks_of(visit: Visit) -> Looks {
  colors =
    List.filled_by(12, k => visit.tab.color_at(canvas, 100 + F64(k) * 70, 240 + F64(k % 4) * 70))
  Looks { words: visit.words(), colors }
}

fn with_meteors() -> Visit {
  var visit = Visit()
  visit.tab.click("Meteors")
  visit.twin.meteor_aim = visit.camera().center
  visit
}

test "Rewind starts at now, and each stop looks as the page did when it first passed that moment" {
  set_time_limit(20m)
  var visit = with_meteors(), said = Map<Int, Words>(), seen = Map<Int, Looks>()

  // Every seventh frame falls on a stop, and those are three stops apart.
  for stop in 3..=60 by 3 {
    visit.run(0.149, is_drawn: stop is 24 | 57)
    said[stop] = visit.words()
    if stop is 24 | 57 { seen[stop] = looks_of(visit) }
    match stop {
      6 => visit.touch_page([vec2(60, 30)])
      15 => visit.scratch_both(vec2(60, 50), vec2(120, 50))
      24 => visit.thaw_both(vec2(30, 50), vec2(150, 50))
      36 => visit.set_both_tides(85)
      48 => visit.tab.click("Meteors")
      else => {}
    }
  }

  visit.run(0.02, is_drawn: false)
  now = visit.words()
  expect not visit.tab.is_visible("Time")
  visit.tab.click("Rewind")
  wait(1s)
  expect visit.heading() == "Looking back at Day 4.22" and visit.tab.is_visible("Now")
  expect visit.tab.value("Time") == "61" and visit.words() == now

  for k in 0..20 {
    stop = 3 + k * 7 % 20 * 3
    visit.tab.type("Time", "{stop}")
    expect visit.heading() == "Looking back at Day {(1.2 + F64(stop) / 20).to_fixed(2)}"
    expect visit.words() == said[stop]
    if seen.get(stop) is some(looks) {
      visit.draw_frame()
      expect looks_of(visit) == looks
    }
  }

  visit.tab.press_in("Time", "home")
  expect visit.heading() == "Looking back at Day 1.20" and visit.is_on("Meteors")
  expect (visit.ice(), visit.water()) == (first_day.ice, first_day.water)
  visit.tab.press("right")
  expect visit.heading() == "Looking back at Day 1.25"
}

test "moving Time sets the tide and Meteors afresh, and changing them doesn't change the past" {
  set_time_limit(20m)
  var visit = Visit()
  visit.run(0.2, is_drawn: false)
  visit.set_both_tides(90)
  visit.tab.press("r")
  expect visit.tab.value("Tide strength") == "90"
  visit.tab.type("Time", "2")
  visit.draw_frame()
  before = looks_of(visit)
  expect visit.tab.value("Tide strength") == "60" and not visit.is_on("Meteors")

  visit.tab.type("Tide strength", "0")
  visit.tab.click("Meteors")
  visit.draw_frame()
  expect visit.tab.value("Tide strength") == "0" and visit.is_on("Meteors")
  expect looks_of(visit).colors == before.colors and visit.report() == before.words.report

  visit.tab.type("Time", "1")
  visit.tab.type("Time", "2")
  expect visit.words() == before.words

  // The slider goes back even while it has the focus.
  visit.tab.press_in("Tide strength", "left")
  visit.tab.press("r")
  expect visit.tab.value("Tide strength") == "90" and visit.heading() == "Cracks of Europa"
}

test "in the past, zooming, rolling and Bonds change the picture just as they did then" {
  set_time_limit(20m)
  var first = Visit()
  first.run(0.149, is_drawn: false)
  first.tab.click("Pause")
  first.zoom_both_in_on(vec2(90, 48))
  first.tab.click("Bonds")
  first.draw_frame()
  then = looks_of(first)
  first.tab.close()

  var visit = Visit()
  visit.run(0.149, is_drawn: false)
  wait(2s)
  visit.rewind_to(3)
  visit.zoom_both_in_on(vec2(90, 48))
  visit.tab.click("Bonds")
  visit.draw_frame()
  expect looks_of(visit) == then
}

fn meddle_with_the_past(visit: Visit) {
  visit.rewind_to(4)
  before = visit.words()
  for hint in [rewind_hint, idle_rewind_hint] {
    expect visit.tab.is_visible(hint)
    visit.touch_page([vec2(70, 50)])
    visit.touch_page([vec2(100, 40), vec2(130, 55)])
    visit.tab.press_in(canvas, "enter")
    wait(200ms)
    expect visit.words() == before
    visit.tab.click("Thaw")
  }

  visit.draw_frame()
  colors = looks_of(visit).colors
  visit.tab.type("Tide strength", "5")
  visit.tab.click("Meteors")
  visit.take_picture_away()

  // The new GPU has to paint the terrain.
  visit.tab.set_gpu_drawing(true)
  expect becomes_true(5s, () => visit.tab.is_visible(css(".report")))
  visit.draw_frame()
  expect visit.heading() == "Looking back at Day 1.40" and looks_of(visit).colors == colors

  visit.tab.click("Rewind")
  wait(200ms)
  expect visit.is_on("Pause") and visit.is_on("Meteors") and not visit.is_on("Rewind")
  expect visit.tab.value("Tide strength") == "60"
}

test "whatever is done in the past, a paused Z is finished as if Rewind had never been on" {
  set_time_limit(20m)
  var endings = List<Looks>()
  for is_rewound in [false, true] {
    var visit = with_meteors()
    visit.run(0.5, is_drawn: false)
    visit.touch_page([vec2(60, 35), vec2(120, 35), vec2(60, 65), vec2(120, 65)])
    visit.run(0.02, is_drawn: false)
    visit.tab.click("Pause")
    if is_rewound { meddle_with_the_past(visit) }
    visit.tab.click("Pause")
    visit.run(2)
    endings.push(looks_of(visit))
    visit.tab.close()
  }

  expect endings[0] == endings[1]
}

test "Go on from here ends a pause, takes the new tide, and leaves the stop as it first was" {
  set_time_limit(20m)
  var visit = Visit.undrawn()
  wait(2s)
  visit.touch_page([vec2(60, 30)])
  wait(2s)
  visit.tab.click("Pause")
  visit.rewind_to(3)
  then = visit.words()
  visit.tab.type("Tide strength", "100")
  visit.tab.click("Go on from here")
  expect not visit.is_on("Rewind") and not visit.is_on("Pause") and not visit.tab.is_visible("Time")

  // The twin has never had the nick.
  for _ in 0..3 * 42 { visit.twin.step() }
  visit.twin.strength = 100
  visit.run(0.6, is_drawn: false)
  expect visit.water() == visit.twin.ledger.reserve < first_day.water
  expect visit.crack_words().starts_with("{first_day.cracks} cracks")

  visit.tab.click("Rewind")
  expect visit.tab.value("Time") == "15" and visit.tab.value("Tide strength") == "100"
  visit.tab.type("Time", "3")
  expect visit.words() == then
}

test "each time that the page goes on from a stop, the same meteors and cracks follow" {
  set_time_limit(20m)
  var visit = with_meteors(), endings = List<Words>()
  visit.tab.set_gpu_drawing(false)
  for _ in 0..3 {
    wait(8s)
    visit.rewind_to(33)
    endings.push(visit.words())
    visit.tab.type("Time", "1")
    visit.tab.click("Go on from here")
  }

  for _ in 0..33 * 42 { visit.twin.step() }
  expect visit.twin.shower.meteors.count(meteor => meteor.age < 32 * 42) >= 2
  expect endings[0].balance.contains("{visit.twin.ledger.reserve.with_commas()} water")
  expect endings[1] == endings[0] and endings[2] == endings[0]
}

test "after going on from the middle of a drag, the scratch heals, though the pointer is still down" {
  set_time_limit(20m)
  var visit = Visit()
  visit.set_both_tides(0)
  visit.run(0.02, is_drawn: false)
  visit.point_at(vec2(60, 50))
  visit.tab.pointer_down()
  for frame in 1..=30 {
    visit.point_at(vec2(60 + F32(frame) * 2, 50))
    wait(100ms)
  }

  visit.rewind_to(6)
  visit.go_on()
  visit.point_at(vec2(120, 30))
  expect becomes_true(14s, () => visit.crack_words() == "No open cracks")
}

test "memory stops growing after ten days, and going on gives back what it drops" {
  set_time_limit(20m)
  visit = Visit.undrawn()
  at_first = visit.tab.memory()
  wait(50s)
  full = visit.tab.memory()
  expect full - at_first < 100_000_000

  wait(15s)
  for _ in 0..3 {
    visit.rewind_to(180)
    visit.tab.click("Go on from here")
    wait(5s)
  }

  // That was 120 more stops, which would take 40 MB.
  expect visit.tab.memory() < full + 2_000_000
}
