// The example in README.md, step by step.
import test_tabs { becomes_true, css, wait }
import ./first_day { clearing }
import ./visit { Visit }

with test_tabs

test "the README's example runs as shown, at whatever time of day the nick is made" {
  set_time_limit(20m)
  var visit = Visit.undrawn()
  visit.tab.click("Hurry")
  visit.set_both_tides(0)
  expect becomes_true(30s, () => visit.crack_words() == "No open cracks")
  ice = visit.ice()

  wait(each(0s, 5s, 10s))
  visit.tab.type("Tide strength", "60")
  visit.touch_page([clearing])
  wait(200ms)
  expect visit.crack_words() == "1 crack running"

  wait(42s)
  expect visit.ice() > ice + 50 and visit.tab.has_text(css(".balance"), "= 27,000")
  visit.point_at(clearing)
  expect visit.next_age() is some(tenths) and tenths < 30
}
