import test_tabs
import ./visit { Visit }

with test_tabs

test "a key that's held works its switch at each repeat" {
  set_time_limit(20m)
  visit = Visit.undrawn(width: 1280, height: 800)
  visit.tab.key_down("p")
  for is_paused in [true, false, true] {
    expect visit.is_on("Pause") == is_paused
    visit.tab.key_repeat("p")
  }
}
