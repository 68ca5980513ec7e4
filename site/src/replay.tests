// Zooms that leave the view where it was, and the days that follow them.
import test_tabs { wait }
import ./visit { Visit, canvas }

with test_tabs

type Zoom = no_zoom | minus | notch_out | plus_minus | notch_in_out | in_elsewhen_out

fn zoom(visit: Visit, way: Zoom) {
  visit.tab.point_at(canvas, 500, 400)
  match way {
    :no_zoom => {}
    :minus => visit.tab.press_in(canvas, "-")
    :notch_out => visit.tab.scroll_by(canvas, 0, 100)
    :plus_minus => for key in ["+", "-"] { visit.tab.press_in(canvas, key) }
    :notch_in_out => for turn in [-100.0, 100] { visit.tab.scroll_by(canvas, 0, turn) }
    :in_elsewhen_out => {
      // The tide stretches the picture differently at each stop.
      stop = visit.tab.value("Time")
      for (time, turn) in [("5", -100.0), (stop[..], 100.0)] {
        visit.tab.type("Time", time)
        wait(100ms)
        visit.tab.point_at(canvas, 500, 400)
        visit.tab.scroll_by(canvas, 0, turn)
      }
    }
  }
}

// Runs on from one stop to another, and leaves Rewind showing that.
fn run_between(visit: Visit, from: Int, to: Int) -> (Text, Text, Int) {
  wait(100ms * ((to - from) * 42 / 18 + 2))
  visit.rewind_to(to)
  (visit.heading(), visit.report(), visit.figure(".ice"))
}

test "the same meteors follow a zoom that leaves the view where it was" {
  set_time_limit(20m)
  visit = Visit(width: 1280, height: 800)
  visit.tab.set_gpu_drawing(false)
  wait(200ms)
  visit.tab.press("r")
  var endings = List<(Text, Text, Int)>()
  for way in Zoom.all {
    visit.tab.type("Time", "0")
    zoom(visit, way)
    visit.go_on()
    endings.push(run_between(visit, 0, 56))
    expect (way, endings.last()) == (way, endings.first())
  }

  expect endings[0].0 == "Looking back at Day 4.00" and endings[0].2 == 21_665
}

test "Enter's nick takes the same course after a zoom that leaves the view where it was" {
  set_time_limit(20m)
  visit = Visit(width: 1280, height: 800)
  visit.tab.set_gpu_drawing(false)
  wait(500ms)
  visit.tab.press("r")
  var endings = List<(Text, Text, Int)>()
  for way in Zoom.all {
    visit.tab.type("Time", "1")
    zoom(visit, way)
    visit.go_on()
    visit.tab.press_in(canvas, "enter")
    endings.push(run_between(visit, 1, 46))
    expect (way, endings.last()) == (way, endings.first())
  }

  expect endings[0].0 == "Looking back at Day 3.50" and endings[0].2 == 21_615
}
