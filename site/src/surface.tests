// What each gesture does to the ice.
import test_tabs
import ./visit { Visit, canvas }

with test_tabs

test "with Thaw on, a pinch over a ridge doesn't melt it" {
  set_time_limit(20m)
  var visit = Visit()
  visit.tab.click("Thaw")
  (x, y) = visit.pixel_of(visit.camera.center)
  visit.tab.set_gpu_drawing(false)
  visit.tab.finger_down(canvas, x, y, finger: 1)
  visit.tab.finger_down(canvas, x + 60, y, finger: 2)
  visit.tab.finger_move(canvas, x + 200, y, finger: 2)
  visit.tab.finger_up(finger: 2)
  visit.tab.finger_up(finger: 1)
  visit.run(0.02)
  expect visit.figure(".water") == visit.twin.ledger.reserve
}
