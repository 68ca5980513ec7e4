// Which place the mouse or a finger points at. The hint's age tells.
import shading { vec2 }
import test_tabs { css }
import ./first_day { on_scar }
import ./visit { Visit, canvas, rewind_hint, usual_hint }

with test_tabs

test "the mouse keeps to its spot as the view moves, and lights nothing during any drag" {
  set_time_limit(20m)
  var visit = Visit.at_first_stop()

  // The mouse waits where the key will bring the scar, which is a tenth of the window away.
  visit.move_twin_view(vec2(-0.16, 0.5), vec2(0, 0.5), 1)
  visit.point_at(on_scar)
  expect visit.next_age() != 185
  visit.tab.press_in(canvas, "left")
  expect visit.next_age() == 185

  // This one began on the controls.
  visit.tab.hover(css(".dial"))
  visit.tab.pointer_down()
  visit.point_at(on_scar)
  expect visit.next_age() is none
  visit.tab.pointer_up()
  expect visit.next_age() == 185

  // In Rewind a plain drag does nothing, and outside it that's a scratch.
  for (is_rolling, is_in_past) in [(false, true), (true, true), (false, false)] {
    if not is_in_past { visit.tab.press("r") }
    if is_rolling { visit.tab.key_down("shift") }
    visit.tab.pointer_down()
    for place in [on_scar + vec2(0, 6), on_scar] {
      visit.point_at(place)
      expect visit.next_age() is none
    }

    visit.tab.pointer_up()
    if is_rolling { visit.tab.key_up("shift") }
    expect visit.next_age() is not none
  }
}

test "the light goes when the controls or About come between the mouse and the ice" {
  set_time_limit(20m)
  visit = Visit.at_first_stop()
  visit.point_at(on_scar)
  visit.tab.press("?")
  expect visit.next_age() is none
  visit.tab.press("escape")
  expect visit.next_age() == 185

  // This scar runs on under the controls.
  hidden = visit.twin.ledger.ridges.last_where(speck => {
    (x, y) = visit.pixel_of(speck.seam.to)
    400 < x < 560 and 490 < y < 500
  })

  place = hidden?.seam.to else panic("no scar is hidden")
  visit.tab.pointer_down()
  visit.point_at(place)
  visit.tab.pointer_up()
  expect visit.next_age() is none
  visit.tab.press("r")
  expect visit.next_age() is not none
  visit.tab.press("r")
  expect visit.next_age() is none
}

test "a tapped place keeps its light as Time and the view move, until the viewer points elsewhere" {
  set_time_limit(20m)
  visit = Visit.at_first_stop()
  visit.tap_finger_on(on_scar)
  expect visit.next_age() == 185
  visit.tab.type("Time", "4")
  for key in ["left", "up", "+"] { visit.tab.press_in(canvas, key) }
  expect visit.next_age() == 187

  // A drag only hides it.
  visit.tab.finger_down(canvas, 300, 300)
  visit.tab.finger_move(canvas, 400, 350)
  expect visit.next_hint() == rewind_hint
  visit.tab.finger_up()
  expect visit.next_age() == 187

  visit.tab.finger_down(canvas, 480, 40)
  visit.tab.finger_up()
  expect visit.next_hint() == rewind_hint
}

test "a tap doesn't point if Rewind interrupts it, nor does a finger outside Rewind" {
  set_time_limit(20m)
  visit = Visit.at_first_stop()
  for switches in [1, 1, 2] {
    visit.put_finger_on(on_scar)
    for _ in 0..switches { visit.tab.press("r") }
    visit.tab.finger_up()
    expect visit.next_age() is none and visit.is_on("Pause")
  }

  visit.tap_finger_on(on_scar)
  expect visit.next_age() is not none
  visit.tab.press("r")
  visit.tap_finger_on(on_scar)
  expect visit.next_hint() == usual_hint
    and visit.crack_words().starts_with("{first_day.cracks + 1} cracks")
}
