// What Enter does. It taps the middle of the ice, so during Rewind it points there.
import test_tabs { wait }
import ./first_day { on_scar }
import ./visit { Visit, canvas, is_about, rewind_hint, usual_hint }

with test_tabs

test "with Thaw on, Enter melts ridges and makes no new crack" {
  set_time_limit(20m)
  var visit = Visit()
  water = visit.water()
  visit.tab.set_gpu_drawing(false)
  visit.tab.click("Thaw")
  visit.tab.press_in(canvas, "enter")
  visit.run(0.02)
  expect visit.water() > water and visit.crack_words().starts_with("{first_day.cracks} cracks")
}

type Tap = click | enter | held_enter

// The twin is tapped once too, in the middle of the ice that shows.
fn tap_middle(edit visit: Visit, way: Tap, is_thawing: Bool) {
  middle = visit.camera().center
  visit.tab.set_gpu_drawing(false)
  if way == :click {
    visit.touch_page([middle])
  } else {
    visit.tab.focus(canvas)
    visit.tab.key_down("enter")
    for _ in 0..if way == :held_enter { 3 } else { 0 } { visit.tab.key_repeat("enter") }
    visit.tab.key_up("enter")
  }

  visit.twin.touch(if is_thawing { :thaw(middle, middle) } else { :nick(middle) })
}

test "Enter does just what a click does, with Thaw on or off, and however long it's held" {
  set_time_limit(20m)
  way = each(Tap.click, :enter, :held_enter)
  var visit = Visit()
  for is_thawing in [true, false] {
    visit.tab.click("Thaw")
    tap_middle(edit visit, way, is_thawing)
    visit.run(0.02)

    // A click lands on a whole pixel, so it may reach a speck more or less.
    expect (visit.water() - visit.twin.ledger.reserve).abs() <= 2
    cracks = first_day.cracks + if is_thawing { 0 } else { 1 }
    expect visit.crack_words().starts_with("{cracks} cracks")
  }
}

test "R, Home and Enter light the ridge in the middle, and the arrows still move Time" {
  set_time_limit(20m)
  visit = Visit.undrawn(width: 1280, height: 800)
  wait(500ms)
  visit.tab.focus(canvas)
  for key in ["r", "home"] { visit.tab.press(key) }
  unlit = visit.next_hint()
  visit.tab.press("enter")
  expect visit.next_hint() == "This ridge froze here 19.5 days ago."
  expect unlit == rewind_hint
  expect visit.heading() == "Looking back at Day 1.20"
  visit.tab.press("right")
  expect visit.heading() == "Looking back at Day 1.25"
}

test "however Rewind is turned on, Enter then points, but on a button it only presses that" {
  set_time_limit(20m)
  visit = Visit.undrawn()
  visit.tab.press("p")
  ways = [
    (canvas, "r"),
    ("Tide strength", "r"),
    ("Pause", "r"),
    ("Rewind", "enter"),
    ("Rewind", "space"),
  ]
  for (target, key) in ways {
    visit.tab.press_in(target, key)
    expect (target, visit.next_age()) == (target, none)
    visit.tab.press("enter")
    expect (target, is_about(visit.next_age(), 195, within: 1)) == (target, true)
    visit.tab.press("r")
  }

  visit.tab.press("r")
  visit.tab.press_in("Hurry", "enter")
  expect visit.next_age() is none and not visit.is_on("Hurry")
  expect visit.is_on("Pause") and visit.crack_words() == "{first_day.cracks} cracks running"
}

test "Enter does nothing on the tide slider, and points from Time" {
  set_time_limit(20m)
  visit = Visit.undrawn(width: 1280, height: 800)
  visit.rewind_to(0)
  visit.tab.press_in("Tide strength", "enter")
  expect visit.next_hint() == rewind_hint
  visit.tab.press_in("Time", "enter")
  expect visit.next_age() == 195
}

test "in Rewind, Enter points at the middle of the ice, until the mouse moves or Rewind ends" {
  set_time_limit(20m)
  var visit = Visit.at_first_stop()
  (from, to) = (visit.pixel_of(on_scar), visit.pixel_of(visit.camera().center))
  visit.roll_both(from, to)
  visit.point_at_sky()
  expect visit.next_hint() == rewind_hint
  visit.tab.press_in(canvas, "enter")
  visit.tab.press_in(canvas, "left")
  expect visit.next_age() == 185
  visit.tab.point_at(canvas, 300, 40)
  expect visit.next_hint() == rewind_hint

  visit.tab.press_in(canvas, "right")
  visit.tab.press_in(canvas, "enter")
  expect visit.next_age() is not none
  visit.tab.press("r")
  expect visit.next_hint() == usual_hint and visit.is_on("Pause")
  visit.tab.press("r")
  expect visit.next_hint() == rewind_hint
}
