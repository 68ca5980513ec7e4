import test_tabs { css }
import ./visit { Visit, canvas, idle_rewind_hint, rewind_hint }

with test_tabs

test "the keys work the switches" {
  set_time_limit(20m)
  tab = Visit.undrawn().tab
  for key in ["t", "b", "m", "p", "h"] { tab.press(key) }
  expect tab.texts(css("[aria-pressed=true]")) == ["Thaw", "Bonds", "Meteors", "Pause"]
}

test "a key that's held works its switch at each repeat" {
  set_time_limit(20m)
  visit = Visit.undrawn(width: 1280, height: 800)
  visit.tab.key_down("p")
  for is_paused in [true, false, true] {
    expect visit.is_on("Pause") == is_paused
    visit.tab.key_repeat("p")
  }
}

test "Rewind's hint offers a ridge's age just when Enter gives one" {
  set_time_limit(20m)
  visit = Visit.undrawn()
  for key in ["b", "t", "b", "t"] {
    visit.tab.press(key)
    visit.rewind_to(0)
    hint = visit.next_hint()
    visit.tab.press_in(canvas, "enter")
    expect hint == if visit.next_age() is none { idle_rewind_hint } else { rewind_hint }
    visit.tab.press("r")
  }
}
