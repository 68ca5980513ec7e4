// Double clicks, and other presses that come just after a click.
import test_tabs { css, wait }
import ./first_day
import ./visit { Pixel, Visit, canvas }

with test_tabs

// Goes on from Day 1.40 once it's Day 1.70, which leaves a trace, and pauses.
fn pause_with_trace(visit: Visit) {
  visit.rewind_to(4)
  visit.go_on()
  wait(100ms)
  visit.tab.press("p")
}

fn middle_of(visit: Visit, target: Str) -> Pixel {
  box = visit.tab.bounding_box(target)
  ((box.x + box.width / 2).round(), (box.y + box.height / 2).round())
}

// The ice has to be what's at the pixel.
fn press_ice(visit: Visit, pixel: Pixel, is_finger: Bool = false) {
  if is_finger {
    visit.tab.finger_down(canvas, pixel.0, pixel.1)
    visit.tab.finger_up()
  } else {
    visit.drag_on_page([pixel])
  }
}

fn press_twice(visit: Visit, button: Str, is_finger: Bool = false) {
  pixel = middle_of(visit, button)
  if is_finger { visit.tab.tap(button) } else { visit.tab.click(button) }
  wait(200ms)
  press_ice(visit, pixel, is_finger: is_finger)
}

// A touch would end a pause, and make a crack or melt some of the ice that the page opens with.
fn expect_after_frame(visit: Visit, is_paused: Bool, new_cracks: Int) {
  wait(100ms)
  expect visit.is_on("Pause") == is_paused and visit.ice() == first_day.ice
  expect visit.crack_words() == "{first_day.cracks + new_cracks} cracks running"
}

test "a double click or tap on Clear trace only clears it, and a later or farther one nicks" {
  set_time_limit(20m)
  (width, height, is_finger) = each((1280, 800, false), (390, 780, true))
  visit = Visit.undrawn(width: width, height: height)
  wait(2400ms)
  var pixel = (0.0, 0.0)
  for _ in 0..2 {
    visit.tab.press("t")
    pause_with_trace(visit)
    pixel = middle_of(visit, "Clear trace")
    press_twice(visit, "Clear trace", is_finger: is_finger)
    expect_after_frame(visit, is_paused: true, new_cracks: 0)
    expect not visit.tab.is_visible("Clear trace")
  }

  wait(1s)
  press_ice(visit, pixel, is_finger: is_finger)
  expect_after_frame(visit, is_paused: false, new_cracks: 1)

  pause_with_trace(visit)
  visit.tab.click("Clear trace")
  press_ice(visit, (F64(width) / 2, 400), is_finger: is_finger)
  expect_after_frame(visit, is_paused: false, new_cracks: 1)
}

test "a double click on Go on from here or Back to the ice opens no crack" {
  set_time_limit(20m)
  visit = Visit.undrawn(width: 1280, height: 800)
  visit.tab.press("r")
  press_twice(visit, "Go on from here")
  expect_after_frame(visit, is_paused: false, new_cracks: 0)

  visit.tab.resize(1920, 1080)
  visit.tab.click("Pause")
  visit.tab.click("About")
  wait(600ms)
  press_twice(visit, "Back to the ice")
  expect_after_frame(visit, is_paused: true, new_cracks: 0)
  expect not visit.tab.is_visible(css(".about"))
}

test "a double click on Go on from here doesn't clear the trace" {
  set_time_limit(20m)
  visit = Visit.undrawn()
  (width, height) = each((1280, 800), (390, 780), (780, 390))
  visit.tab.resize(width, height)
  for _ in 0..2 {
    wait(1s)
    visit.tab.press("r")
    visit.tab.press("left")
    visit.tab.press("left")
    go_on = visit.tab.bounding_box("Go on from here")
    visit.tab.click("Go on from here")
    clear = visit.tab.bounding_box("Clear trace")
    expect clear.x + clear.width < go_on.x
  }
}

test "a double click on the ice is two nicks, and ends a pause" {
  set_time_limit(20m)
  visit = Visit.undrawn(width: 1280, height: 800)
  visit.tab.press("p")
  visit.tab.point_at(canvas, 400, 420)
  visit.tab.double_click(canvas)
  expect_after_frame(visit, is_paused: false, new_cracks: 2)
}

// How long after a click a press comes, and how far to the right of it and below it.
const presses: List<(Int, F64, F64)> = [
  (0, 0, 20), (490, 20, 21), (510, 0, 20), (0, 22, 22), (300, -15, 25), (300, -25, 18),
]

// Clicks the foot of a button, with the moon paused by the end of that. The ice is just below.
fn click_foot(visit: Visit, button: Str) -> Pixel {
  if visit.is_on("Pause") == (button == "Pause") { visit.tab.press("p") }
  box = visit.tab.bounding_box(button)
  visit.tab.point_at(button, box.width / 2, box.height - 2)
  visit.tab.pointer_down()
  visit.tab.pointer_up()
  (box.x + box.width / 2, box.y + box.height - 2)
}

// Any touch of the ice ends a pause. Rewind and About keep the ice from being touched anyway.
test "after any button, a tap or a drag works unless it's within half a second and 30 pixels" {
  set_time_limit(20m)
  visit = Visit.undrawn(width: 1280, height: 800)
  buttons = visit.tab.texts(css("button")).filter(label => label is not "Rewind" | "About")
  expect buttons.size >= 5
  for b, button in buttons {
    for p, (ms, right, down) in presses {
      wait(600ms)
      (x, y) = click_foot(visit, button)
      wait(Duration.from_ms(ms))
      pixel = (x + right, y + down)
      visit.drag_on_page(if (b + p) % 2 == 0 { [pixel] } else { [pixel, (x, 600)] })
      is_ignored = ms <= 500 and right.hypot(down) <= 30
      expect (button, p, visit.is_on("Pause")) == (button, p, is_ignored)
    }
  }
}
