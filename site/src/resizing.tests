// What a change of the window's size does to pointing and to a scratch.
import test_tabs { wait }
import ./first_day { on_scar }
import ./visit { Visit, canvas, rewind_hint }

with test_tabs

test "after the window is enlarged, the mouse lights nothing until it moves" {
  set_time_limit(20m)
  visit = Visit.undrawn(width: 1280, height: 800)
  visit.rewind_to(0)
  visit.tab.point_at(canvas, 674, 321)
  expect visit.next_age() == 185
  visit.tab.resize(1920, 1080)
  expect visit.next_hint() == rewind_hint
  visit.tab.point_at(canvas, 700, 400)
  visit.tab.point_at(canvas, 674, 321)
  expect visit.next_age() == 68
}

// What may reach the page from a mouse that hasn't moved.
type Stir = nothing | click | about | still_move

// Each run of sizes leaves the scar under the mouse, or takes it away and brings it back. It's
// followed by one kind of stir.
const changes: List<(List<(Int, Int)>, Stir)> = [
  ([(961, 600)], :nothing),
  ([(960, 601)], :click),
  ([(1200, 750), (960, 600)], :about),
  ([(500, 700), (960, 600)], :still_move),
]

test "whatever size the window takes, a mouse that's still lights nothing, and a tap's light stays" {
  set_time_limit(20m)
  visit = Visit.at_first_stop()
  (x, y) = visit.pixel_of(on_scar)
  for (sizes, stir) in changes {
    for way in ["mouse", "finger", "enter"] {
      visit.point_at_sky()
      visit.point_at(on_scar)
      if way == "finger" { visit.tap_finger_on(on_scar) }
      if way == "enter" { visit.tab.press_in(canvas, "enter") }
      age = visit.next_age() else panic("nothing is lit")
      for (width, height) in sizes {
        visit.tab.resize(width, height)
        expected = if way == "mouse" { none } else { some(age) }
        expect (width, way, visit.next_age()) == (width, way, expected)
      }

      if way == "mouse" {
        match stir {
          :nothing => {}
          :click => {
            visit.tab.pointer_down()
            visit.tab.pointer_up()
          }
          :about => for key in ["?", "escape"] { visit.tab.press(key) }
          :still_move => visit.tab.point_at(canvas, x, y)
        }

        expect (stir, visit.next_age()) == (stir, none)
      }

      visit.tab.resize(960, 600)
      wait(100ms)
    }
  }
}

test "a scratch starts afresh when the window changes size, and doesn't cut across to the pointer" {
  set_time_limit(20m)
  visit = Visit.undrawn(width: 1280, height: 800)
  visit.tab.point_at(canvas, 600, 400)
  visit.tab.pointer_down()
  visit.tab.point_at(canvas, 700, 400)
  visit.tab.press("p")
  visit.tab.resize(900, 700)
  wait(100ms)
  expect visit.is_on("Pause")
  visit.tab.point_at(canvas, 750, 400)
  wait(100ms)
  expect visit.crack_words() == "{first_day.cracks + 2} cracks running"
}
