// Which gestures touch the ice, and which only move the view.
import shading { vec2 }
import test_tabs { wait }
import ./first_day
import ./visit { Visit, canvas }

with test_tabs

test "with Thaw on, a pinch over a ridge doesn't melt it" {
  set_time_limit(20m)
  var visit = Visit()
  visit.tab.click("Thaw")
  (x, y) = visit.pixel_of(visit.camera().center)
  visit.tab.set_gpu_drawing(false)
  visit.tab.finger_down(canvas, x, y, finger: 1)
  visit.tab.finger_down(canvas, x + 60, y, finger: 2)
  visit.tab.finger_move(canvas, x + 200, y, finger: 2)
  visit.tab.finger_up(finger: 2)
  visit.tab.finger_up(finger: 1)
  visit.run(0.02)
  expect visit.water() == visit.twin.ledger.reserve
}

test "a quick Z on the page leaves a ridge at each corner, and none on the way to the next scratch" {
  set_time_limit(20m)
  (corners, next) = ([vec2(120, 35), vec2(60, 65)], vec2(40, 72))
  var visit = Visit()
  visit.set_both_tides(0)
  visit.run(0.02)
  between = vec2(120, 65).mix(next, 0.625)
  for place in corners[..] + [between] { expect not visit.shows_rust_near(place) }

  visit.touch_page([vec2(60, 35), corners[0], corners[1], vec2(120, 65)])
  visit.touch_page([next, next + vec2(10, 0)])
  visit.run(0.55)
  expect corners.all(corner => visit.shows_rust_near(corner))
  expect not visit.shows_rust_near(between)
}

type Look = pinch | two_finger_tap | shift_drag | sky_drag | wheel | keys

fn look_around(visit: Visit, look: Look) {
  tab = visit.tab
  match look {
    :pinch | :two_finger_tap => {
      tab.finger_down(canvas, 450, 350, finger: 1)
      tab.finger_down(canvas, 510, 350, finger: 2)
      if look == :pinch { tab.finger_move(canvas, 560, 350, finger: 2) }
      tab.finger_up(finger: 2)
      tab.finger_up(finger: 1)
    }
    :shift_drag | :sky_drag => {
      if look == :shift_drag { tab.key_down("shift") }
      tab.point_at(canvas, 480, if look == :sky_drag { 100 } else { 300 })
      tab.pointer_down()
      tab.point_at(canvas, 500, 350)
      tab.pointer_up()
      if look == :shift_drag { tab.key_up("shift") }
    }
    :wheel => tab.scroll_by(canvas, 0, -100)
    :keys => for key in ["left", "up", "+", "-", "0"] { tab.press_in(canvas, key) }
  }
}

// Any touch of the ice ends a pause, even one that finds nothing there to change.
test "no way of looking around touches the ice, with Thaw on or off" {
  set_time_limit(20m)
  visit = Visit.undrawn()
  for _ in 0..2 {
    visit.tab.click("Thaw")
    visit.tab.click("Pause")
    for look in Look.all {
      look_around(visit, look)
      wait(200ms)
      expect (look, visit.is_on("Pause")) == (look, true)
    }

    visit.tab.tap(canvas)
    wait(200ms)
    expect not visit.is_on("Pause")
  }
}

test "two fingers zoom without cutting the ice, and Enter nicks it" {
  set_time_limit(20m)
  var visit = Visit()
  tab = visit.tab
  tab.finger_down(canvas, 450, 400, finger: 1)
  tab.finger_down(canvas, 510, 400, finger: 2)
  tab.finger_move(canvas, 650, 400, finger: 2)
  tab.finger_up(finger: 2)
  tab.finger_move(canvas, 430, 400, finger: 1)
  tab.finger_up(finger: 1)
  visit.run(0.2)
  expect visit.crack_words().starts_with("{first_day.cracks} cracks")

  // The zoom has carried every glint away from where it would have been.
  expect visit.twin.open_ends().all(end => visit.color_at(end.tip).r < 240)

  tab.press_in(canvas, "enter")
  visit.run(0.02)
  expect visit.crack_words().starts_with("{first_day.cracks + 1} cracks")
}
