// What each gesture does to the ice.
import shading { Vec2, vec2 }
import test_tabs { TestColor, becomes_true, css, wait }
import ./visit { Visit, canvas, is_rust }

with test_tabs

test "with Thaw on, a pinch over a ridge doesn't melt it" {
  set_time_limit(20m)
  var visit = Visit()
  visit.tab.click("Thaw")
  (x, y) = visit.pixel_of(visit.camera().center)
  visit.tab.set_gpu_drawing(false)
  visit.tab.finger_down(canvas, x, y, finger: 1)
  visit.tab.finger_down(canvas, x + 60, y, finger: 2)
  visit.tab.finger_move(canvas, x + 200, y, finger: 2)
  visit.tab.finger_up(finger: 2)
  visit.tab.finger_up(finger: 1)
  visit.run(0.02)
  expect visit.water() == visit.twin.ledger.reserve
}

// It looks within a speck each way, since one pixel could be in a ridge's dark trough.
fn shows_rust_near(visit: Visit, place: Vec2) -> Bool {
  List.filled_by(9, k => visit.color_at(place + vec2(F32(k % 3 - 1), F32(k / 3 - 1)))).any(is_rust)
}

test "a quick Z on the page leaves a ridge at each corner, and none on the way to the next scratch" {
  set_time_limit(20m)
  (corners, next) = ([vec2(120, 35), vec2(60, 65)], vec2(40, 72))
  var visit = Visit()
  visit.set_both_tides(0)
  visit.run(0.02)
  between = vec2(120, 65).mix(next, 0.625)
  for place in corners[..] + [between] { expect not shows_rust_near(visit, place) }

  visit.touch_page([vec2(60, 35), corners[0], corners[1], vec2(120, 65)])
  visit.touch_page([next, next + vec2(10, 0)])
  visit.run(0.55)
  expect corners.all(corner => shows_rust_near(visit, corner))
  expect not shows_rust_near(visit, between)
}

type Look = pinch | two_finger_tap | shift_drag | sky_drag | wheel | keys

fn look_around(visit: Visit, look: Look) {
  tab = visit.tab
  match look {
    :pinch | :two_finger_tap => {
      tab.finger_down(canvas, 450, 350, finger: 1)
      tab.finger_down(canvas, 510, 350, finger: 2)
      if look == :pinch { tab.finger_move(canvas, 560, 350, finger: 2) }
      tab.finger_up(finger: 2)
      tab.finger_up(finger: 1)
    }
    :shift_drag | :sky_drag => {
      if look == :shift_drag { tab.key_down("shift") }
      tab.point_at(canvas, 480, if look == :sky_drag { 100 } else { 300 })
      tab.pointer_down()
      tab.point_at(canvas, 500, 350)
      tab.pointer_up()
      if look == :shift_drag { tab.key_up("shift") }
    }
    :wheel => tab.scroll_by(canvas, 0, -100)
    :keys => for key in ["left", "up", "+", "-", "0"] { tab.press_in(canvas, key) }
  }
}

// Any touch of the ice ends a pause, even one that finds nothing there to change.
test "no way of looking around touches the ice, with Thaw on or off" {
  set_time_limit(20m)
  visit = Visit.undrawn()
  for _ in 0..2 {
    visit.tab.click("Thaw")
    visit.tab.click("Pause")
    for look in Look.all {
      look_around(visit, look)
      wait(200ms)
      expect (look, visit.is_on("Pause")) == (look, true)
    }

    visit.tab.tap(canvas)
    wait(200ms)
    expect not visit.is_on("Pause")
  }
}

fn wait_for_picture(visit: Visit) {
  expect becomes_true(5s, () => visit.tab.is_visible(css(".report")))
  wait(300ms)
}

test "taps, a drag and Enter do nothing while the GPU is lost, with Thaw on or off" {
  set_time_limit(20m)
  visit = Visit.undrawn()
  visit.tab.click("Pause")
  wait(200ms)
  before = visit.words()
  for _ in 0..2 {
    visit.take_picture_away()
    for k in 0..5 { visit.touch_page([vec2(70 + F32(k) * 10, 50)]) }
    visit.touch_page([vec2(100, 60), vec2(112, 72)])
    visit.tab.press_in(canvas, "enter")
    wait_for_picture(visit)
    expect visit.is_on("Pause") and visit.words() == before
    visit.tab.click("Thaw")
  }
}

type Stroke = down | move(x: F32) | up

fn make_strokes(visit: Visit, strokes: [Stroke], y: F32 = 72) {
  for stroke in strokes {
    match stroke {
      :down => {
        visit.point_at(vec2(70, y))
        visit.tab.pointer_down()
      }
      :move(x) => visit.point_at(vec2(x, y))
      :up => visit.tab.pointer_up()
    }
  }
}

const tap_and_drag: List<List<Stroke>> = [[:down, :up], [:down, :move(80), :move(90), :up]]

// A touch ends a pause, and so does one that lands late.
test "wherever in a gesture the picture goes and returns, the rest of it doesn't touch the ice" {
  set_time_limit(20m)
  visit = Visit.undrawn()
  if each(false, true) { visit.tab.click("Thaw") }
  for gesture in tap_and_drag {
    for goes in 0..gesture.size {
      for returns in max(goes, 1)..=gesture.size {
        make_strokes(visit, gesture[..goes])
        wait(200ms)
        if not visit.is_on("Pause") { visit.tab.press("p") }
        wait(200ms)
        expect visit.is_on("Pause")
        before = visit.words()

        // These come before the page has said anything about it.
        visit.tab.lose_gpu(missing_for: 1s)
        make_strokes(visit, gesture[goes..returns])
        wait(2500ms)
        make_strokes(visit, gesture[returns..])
        wait(200ms)
        expect (goes, returns, visit.is_on("Pause"), visit.words()) == (goes, returns, true, before)
      }
    }
  }

  visit.tab.tap(canvas)
  wait(200ms)
  expect not visit.is_on("Pause")
}

test "a scratch that's under way when the picture goes ends there, though the pointer stays down" {
  set_time_limit(20m)
  var visit = Visit.undrawn()
  visit.set_both_tides(0)
  make_strokes(visit, [:down, :move(80)])
  visit.take_picture_away()
  make_strokes(visit, [:move(100)])
  wait_for_picture(visit)
  make_strokes(visit, [:move(120)])

  // A tip that's still in the viewer's hand never heals.
  expect becomes_true(20s, () => visit.crack_words() == "No open cracks")
  visit.wait_for_hour(0.5)
  expect shows_rust_near(visit, vec2(75, 72)) and not shows_rust_near(visit, vec2(90, 72))
}

fn colors_at_first_stop(visit: Visit) -> List<TestColor> {
  visit.point_at_sky()
  visit.rewind_to(0)
  visit.draw_frame()
  visit.tab.press("r")
  [vec2(50, 40), vec2(90, 50), vec2(130, 60)].map(place => visit.color_at(place)).list()
}

test "wherever in a gesture Rewind goes on and off, the rest of it doesn't touch the ice or roll it" {
  set_time_limit(20m)
  var visit = Visit()
  visit.run(0.02, is_drawn: false)
  unrolled = colors_at_first_stop(visit)
  if each(false, true) { visit.tab.click("Thaw") }
  for gesture in tap_and_drag {
    for on in 0..gesture.size {
      for off in max(on, 1)..=gesture.size {
        make_strokes(visit, gesture[..on], y: 50)
        wait(200ms)
        if not visit.is_on("Pause") { visit.tab.press("p") }
        wait(200ms)
        before = visit.words()

        visit.tab.press("r")
        make_strokes(visit, gesture[on..off], y: 50)
        visit.tab.press("r")
        make_strokes(visit, gesture[off..], y: 50)
        wait(200ms)
        expect (on, off, visit.is_on("Pause"), visit.words()) == (on, off, true, before)
      }
    }
  }

  expect colors_at_first_stop(visit) == unrolled

  // A tip that's still in the viewer's hand never heals.
  visit.tab.press("p")
  visit.set_both_tides(0)
  expect becomes_true(20s, () => visit.crack_words() == "No open cracks")
}
