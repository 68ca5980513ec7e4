import test_tabs { css }
import ./tide { Tide }
import ./visit { Visit, canvas }

test "the sun's glare stays off the words at the top left, on a desktop and on a phone"
    with test_tabs {
  set_time_limit(20m)
  (width, height) = each((1280, 800), (390, 780))
  var visit = Visit.undrawn()
  visit.resize_both(width, height)

  // This hint is the longest.
  visit.tab.click("Bonds")
  words = visit.tab.bounding_box(css(".masthead"))
  visit.tab.click("Bonds")

  // The words for looking back come no lower.
  visit.tab.click("Rewind")
  expect visit.tab.bounding_box(css(".masthead")).height <= words.height
  visit.tab.click("Rewind")
  pixels = List.filled_by(
    600,
    k => (words.x + words.width * F64(k % 60) / 59, words.y + words.height * F64(k / 60) / 9),
  )

  // At no time of day does enough of it reach them to change a pixel.
  camera = visit.camera()
  for step in 0..tide.steps_per_day {
    scene = Scene(camera, Tide(step, 60), height)
    for pixel in pixels { expect sunshine(visit.spot_of(pixel), scene).r < 0.0001 }
  }

  // In the picture, the sun passes under the hint, and the sky behind that is as it was at noon.
  (bottom, xs) =
    (words.y + words.height, List.filled_by(40, k => words.x + words.width * F64(k) / 39))
  visit.wait_for_hour(0.5)
  at_noon = xs.map(x => visit.tab.color_at(canvas, x, bottom))
  visit.wait_for_hour(if width > height { 0.8 } else { 0.895 })
  sun = sun_spot(Scene(camera, Tide { hour: F32(visit.hour()), bearing: 0, strength: 60 }, height))
  (sun_x, sun_y) = (F64(sun.x) * F64(height) + F64(width) / 2, F64(sun.y) * F64(height))
  expect words.x < sun_x < words.x + words.width
    and visit.tab.color_at(canvas, sun_x, sun_y).b > 240
  for k, x in xs {
    if (x - sun_x).abs() < 80 { expect visit.tab.color_at(canvas, x, bottom) == at_noon[k] }
  }
}
