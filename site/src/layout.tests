// How the controls and the hint fit on a phone.
import test_tabs { css, wait }
import ./first_day { on_scar }
import ./visit { Visit, rewind_hint }

with test_tabs

test "the controls fit a small phone" {
  set_time_limit(20m)
  tab = Visit.undrawn().tab
  tab.resize(360, 740)
  for box in tab.bounding_boxes(css(".console, .console button")) {
    expect box.x >= 0 and box.x + box.width <= 360 and box.y > 500
  }
}

// The controls may cover the bottom `room` of the window.
data Phone { width: Int, height: Int, room: Int }

const upright = Phone { width: 390, height: 780, room: 780 / 3 }
const sideways = Phone { width: 780, height: 390, room: 150 }

fn expect_to_fit(visit: Visit, phone: Phone) {
  console = visit.tab.bounding_box(css(".console"))
  expect console.x >= 0 and console.x + console.width <= F64(phone.width)
  expect console.y >= F64(phone.height - phone.room)
    and console.y + console.height <= F64(phone.height)

  boxes = visit.tab.bounding_boxes(css(".console :is(button, label, .dial, .balance, .past p)"))
  for k, box in boxes {
    expect box.x >= console.x and box.x + box.width <= console.x + console.width
    expect box.y >= console.y and box.y + box.height <= console.y + console.height
    for other in boxes[..k] {
      expect min(box.x + box.width, other.x + other.width) <= max(box.x, other.x)
        or min(box.y + box.height, other.y + other.height) <= max(box.y, other.y)
    }
  }
}

fn press_until_on(visit: Visit, key: Str, target: Str) {
  for _ in 0..3 {
    if not visit.tab.is_focused(target) { visit.tab.press(key) }
  }

  expect visit.tab.is_focused(target)
}

test "it all works by keyboard on a phone, where the controls keep low, upright or sideways" {
  set_time_limit(20m)
  phone = each(upright, sideways)
  var visit = Visit.undrawn()
  visit.tab.resize(phone.width, phone.height)
  visit.run(1.3, is_drawn: false)
  expect_to_fit(visit, phone)

  // The second time, there's a trace to make room for too.
  for day in ["2.35", "2.20"] {
    visit.tab.press("r")
    for _ in 0..4 { visit.tab.press("left") }
    expect visit.heading() == "Looking back at Day {day}"
    expect_to_fit(visit, phone)

    press_until_on(visit, "tab", "Tide strength")
    visit.tab.press("end")
    press_until_on(visit, "shift+tab", "Go on from here")
    visit.tab.press("enter")
    wait(100ms)
    expect visit.heading() == "Cracks of Europa" and visit.tab.value("Tide strength") == "100"
    expect_to_fit(visit, phone)
  }

  press_until_on(visit, "tab", "Clear trace")
  visit.tab.press("enter")
  expect not visit.tab.is_visible("Clear trace")
  expect_to_fit(visit, phone)
}

test "the sideways layout starts at 640 wide" {
  set_time_limit(20m)
  visit = Visit.undrawn()
  visit.tab.press("r")
  visit.tab.resize(640, 390)
  expect_to_fit(visit, Phone { ..sideways, width: 640 })
  visit.tab.resize(639, 390)
  expect visit.tab.bounding_box(css(".console")).height > 200
}

fn expect_hint_in_full_view(visit: Visit, width: Int) {
  words = visit.tab.bounding_box(css(".hint"))
  expect words.x >= 0 and words.x + words.width <= F64(width)
  expect words.y >= 0 and words.y + words.height < visit.tab.bounding_box(css(".console")).y
  expect not visit.tab.overflows_horizontally(css(".hint"))
}

test "on a phone, the words of a lit ridge's age are in full view" {
  set_time_limit(20m)
  (width, height) = each((390, 780), (780, 390))
  var visit = Visit.at_first_stop()
  visit.resize_both(width, height)
  wait(100ms)
  visit.tap_finger_on(on_scar)
  expect visit.next_age() == 185
  expect_hint_in_full_view(visit, width)
}

test "on a phone, Rewind's hint is in full view" {
  set_time_limit(20m)
  visit = Visit.undrawn()
  visit.tab.press("r")
  for (width, height) in [(390, 780), (780, 390)] {
    visit.tab.resize(width, height)
    expect visit.next_hint() == rewind_hint
    expect_hint_in_full_view(visit, width)
  }
}
