import test_tabs { css }
import ./visit { Visit }

with test_tabs

test "About says what there is to do, and closes again" {
  set_time_limit(20m)
  tab = Visit.undrawn().tab
  tab.click("About")
  expect tab.is_visible("Why the cracks curve")
  expect tab.has_text(css(".about"), "Enter taps its middle, the arrow keys roll the globe")
  expect tab.has_text(css(".about"), "Try one nick under two tides.")
  expect tab.has_text(css(".about"), "Point the mouse at a ridge to light it up")
  expect tab.has_text(css(".about"), "turn on Rewind, and then tap it or press Enter.")
  expect tab.has_text(
    css(".about"),
    "A drag that begins in the sky rolls it as well, in Rewind too.",
  )
  tab.click("Back to the ice")
  expect not tab.is_visible("Why the cracks curve")
}
