// What becomes of the moon and of a gesture when the picture is lost, or Rewind goes on or off.
import shading { vec2 }
import test_tabs { TestColor, becomes_true, css, wait }
import ./first_day { clearing }
import ./visit { Visit, canvas }

with test_tabs

test "the moon outlasts the loss of the GPU" {
  set_time_limit(20m)
  var visit = Visit()
  visit.run(0.25)
  visit.tab.click("Pause")
  before = visit.color_at(clearing)

  visit.tab.lose_gpu(missing_for: 3s)
  expect becomes_true(3s, () => visit.tab.is_visible("This page needs WebGPU."))
  expect becomes_true(5s, () => visit.tab.is_visible(css(".report")))
  wait(100ms)
  expect visit.report().contains("High tide") and visit.color_at(clearing) == before
}

fn wait_for_picture(visit: Visit) {
  expect becomes_true(5s, () => visit.tab.is_visible(css(".report")))
  wait(300ms)
}

test "taps, a drag and Enter do nothing while the GPU is lost, with Thaw on or off" {
  set_time_limit(20m)
  visit = Visit.undrawn()
  visit.tab.click("Pause")
  wait(200ms)
  before = visit.words()
  for _ in 0..2 {
    visit.take_picture_away()
    for k in 0..5 { visit.touch_page([vec2(70 + F32(k) * 10, 50)]) }
    visit.touch_page([vec2(100, 60), vec2(112, 72)])
    visit.tab.press_in(canvas, "enter")
    wait_for_picture(visit)
    expect visit.is_on("Pause") and visit.words() == before
    visit.tab.click("Thaw")
  }
}

type Stroke = down | move(x: F32) | up

fn make_strokes(visit: Visit, strokes: [Stroke], y: F32 = 72) {
  for stroke in strokes {
    match stroke {
      :down => {
        visit.point_at(vec2(70, y))
        visit.tab.pointer_down()
      }
      :move(x) => visit.point_at(vec2(x, y))
      :up => visit.tab.pointer_up()
    }
  }
}

const tap_and_drag: List<List<Stroke>> = [[:down, :up], [:down, :move(80), :move(90), :up]]

// A touch ends a pause, and so does one that lands late.
test "wherever in a gesture the picture goes and returns, the rest of it doesn't touch the ice" {
  set_time_limit(20m)
  visit = Visit.undrawn()
  if each(false, true) { visit.tab.click("Thaw") }
  for gesture in tap_and_drag {
    for goes in 0..gesture.size {
      for returns in max(goes, 1)..=gesture.size {
        make_strokes(visit, gesture[..goes])
        wait(200ms)
        if not visit.is_on("Pause") { visit.tab.press("p") }
        wait(200ms)
        expect visit.is_on("Pause")
        before = visit.words()

        // These come before the page has said anything about it.
        visit.tab.lose_gpu(missing_for: 1s)
        make_strokes(visit, gesture[goes..returns])
        wait(2500ms)
        make_strokes(visit, gesture[returns..])
        wait(200ms)
        expect (goes, returns, visit.is_on("Pause"), visit.words()) == (goes, returns, true, before)
      }
    }
  }

  visit.tab.tap(canvas)
  wait(200ms)
  expect not visit.is_on("Pause")
}

test "a scratch that's under way when the picture goes ends there, though the pointer stays down" {
  set_time_limit(20m)
  var visit = Visit.undrawn()
  visit.set_both_tides(0)
  make_strokes(visit, [:down, :move(80)])
  visit.take_picture_away()
  make_strokes(visit, [:move(100)])
  wait_for_picture(visit)
  make_strokes(visit, [:move(120)])

  // A tip that's still in the viewer's hand never heals.
  expect becomes_true(20s, () => visit.crack_words() == "No open cracks")
  visit.wait_for_hour(0.5)
  expect visit.shows_rust_near(vec2(75, 72)) and not visit.shows_rust_near(vec2(90, 72))
}

fn colors_at_first_stop(visit: Visit) -> List<TestColor> {
  visit.point_at_sky()
  visit.rewind_to(0)
  visit.draw_frame()
  visit.tab.press("r")
  [vec2(50, 40), vec2(90, 50), vec2(130, 60)].map(place => visit.color_at(place)).list()
}

test "wherever in a gesture Rewind goes on and off, the rest of it doesn't touch the ice or roll it" {
  set_time_limit(20m)
  var visit = Visit()
  visit.run(0.02, is_drawn: false)
  unrolled = colors_at_first_stop(visit)
  if each(false, true) { visit.tab.click("Thaw") }
  for gesture in tap_and_drag {
    for on in 0..gesture.size {
      for off in max(on, 1)..=gesture.size {
        make_strokes(visit, gesture[..on], y: 50)
        wait(200ms)
        if not visit.is_on("Pause") { visit.tab.press("p") }
        wait(200ms)
        before = visit.words()

        visit.tab.press("r")
        make_strokes(visit, gesture[on..off], y: 50)
        visit.tab.press("r")
        make_strokes(visit, gesture[off..], y: 50)
        wait(200ms)
        expect (on, off, visit.is_on("Pause"), visit.words()) == (on, off, true, before)
      }
    }
  }

  expect colors_at_first_stop(visit) == unrolled

  // A tip that's still in the viewer's hand never heals.
  visit.tab.press("p")
  visit.set_both_tides(0)
  expect becomes_true(20s, () => visit.crack_words() == "No open cracks")
}
