// The days that follow going on from a stop, which are the same unless the view or the tide has
// changed. Meteors is on at Day 1.20.
import test_tabs { wait }
import ./visit { Visit, Words, canvas, rewind_hint }

with test_tabs

type Zoom = no_zoom | minus | notch_out | plus_minus | notch_in_out | in_elsewhen_out

fn zoom(visit: Visit, way: Zoom) {
  visit.tab.point_at(canvas, 500, 400)
  match way {
    :no_zoom => {}
    :minus => visit.tab.press_in(canvas, "-")
    :notch_out => visit.tab.scroll_by(canvas, 0, 100)
    :plus_minus => for key in ["+", "-"] { visit.tab.press_in(canvas, key) }
    :notch_in_out => for turn in [-100.0, 100] { visit.tab.scroll_by(canvas, 0, turn) }
    :in_elsewhen_out => {
      // The tide stretches the picture differently at each stop.
      stop = visit.tab.value("Time")
      for (time, turn) in [("5", -100.0), (stop[..], 100.0)] {
        visit.tab.type("Time", time)
        wait(100ms)
        visit.tab.point_at(canvas, 500, 400)
        visit.tab.scroll_by(canvas, 0, turn)
      }
    }
  }
}

// Runs on from one stop to another, and leaves Rewind showing that.
fn run_between(visit: Visit, from: Int, to: Int) {
  wait(100ms * ((to - from) * 42 / 18 + 2))
  visit.rewind_to(to)
}

test "the same meteors follow a zoom that leaves the view where it was" {
  set_time_limit(20m)
  visit = Visit.undrawn(width: 1280, height: 800)
  wait(200ms)
  visit.tab.press("r")
  var endings = List<(Text, Words)>()
  for way in Zoom.all {
    visit.tab.type("Time", "0")
    zoom(visit, way)
    visit.go_on()
    run_between(visit, 0, 56)
    endings.push((visit.heading(), visit.words()))
    expect (way, endings.last()) == (way, endings.first())
  }

  expect visit.heading() == "Looking back at Day 4.00" and visit.ice() == 21_665
}

test "Enter's nick takes the same course after a zoom that leaves the view where it was" {
  set_time_limit(20m)
  visit = Visit.undrawn(width: 1280, height: 800)
  wait(500ms)
  visit.tab.press("r")
  var endings = List<(Text, Words)>()
  for way in Zoom.all {
    visit.tab.type("Time", "1")
    zoom(visit, way)
    visit.go_on()
    visit.tab.press_in(canvas, "enter")
    run_between(visit, 1, 46)
    endings.push((visit.heading(), visit.words()))
    expect (way, endings.last()) == (way, endings.first())
  }

  expect visit.heading() == "Looking back at Day 3.50" and visit.ice() == 21_615
}

test "a drag from the sky rolls the globe in Rewind and moves the meteors, and one on the ice doesn't" {
  set_time_limit(20m)
  (top, ice) = each((180.0, 21_866), (220, 21_665))
  visit = Visit.at_first_stop(width: 1280, height: 800)
  visit.drag_on_page([(640, top), (640, 400)])
  visit.go_on()
  run_between(visit, 0, 56)
  expect visit.heading() == "Looking back at Day 4.00" and visit.ice() == ice
}

test "left alone from Day 1.20, the moon has the same figures and ridges on every visit" {
  set_time_limit(20m)
  visit = Visit.at_first_stop(width: 1280, height: 800)
  visit.go_on()
  run_between(visit, 0, 176)
  expect visit.heading() == "Looking back at Day 10.00"
  expect (visit.ice(), visit.crack_words()) == (23_656, "5 cracks at rest")

  // By Day 20.00, the oldest stop is a few stops after Day 10.00.
  visit.tab.press("r")
  wait(100ms * 200 * 42 / 18)
  visit.rewind_to(199)
  while visit.heading() != "Looking back at Day 20.00" { visit.tab.press("left") }
  expect (visit.ice(), visit.crack_words()) == (26_000, "5 cracks at rest")
  for (x, y, days) in [(606.0, 591.0, "1.6"), (400, 420, "11.4"), (900, 500, "22.4")] {
    visit.tab.point_at(canvas, x, y)
    expect visit.next_hint() == "This ridge froze here {days} days ago."
  }

  visit.tab.point_at(canvas, 674, 321)
  expect visit.next_hint() == rewind_hint
}

test "under the strongest tide, the same days leave more ice and more cracks" {
  set_time_limit(20m)
  var visit = Visit.at_first_stop(width: 1280, height: 800)
  visit.set_both_tides(100)
  visit.go_on()
  run_between(visit, 0, 176)
  expect visit.heading() == "Looking back at Day 10.00"
  expect (visit.ice(), visit.crack_words()) == (25_284, "7 cracks at rest")
}
