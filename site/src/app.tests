import test_tabs { BrowserTab, TestColor, css, open_blank_tab, open_tab, wait }

with test_tabs

const canvas = css("canvas")

fn open_world() -> BrowserTab {
  tab = open_blank_tab()
  tab.add_gpu()
  tab.resize(960, 600)
  tab.set_frame_rate(10)
  tab.visit("/")
  wait(100ms)
  tab
}

// Drawing is slow in a test, so this waits in a tiny window, and only draws the last frame.
fn run_for(tab: BrowserTab, time: Duration) {
  tab.set_gpu_drawing(false)
  tab.resize(96, 60)
  wait(time - 100ms)
  tab.resize(960, 600)
  tab.set_gpu_drawing(true)
  wait(100ms)
}

fn tap(tab: BrowserTab, x: F64, y: F64) {
  tab.point_at(canvas, x, y)
  tab.pointer_down()
  tab.pointer_up()
}

fn report(tab: BrowserTab) -> Text { tab.texts(css(".report")).join("") }

// The number at the start of an element's text.
fn figure(tab: BrowserTab, selector: Str) -> Int {
  text = tab.texts(css(selector)).join("")
  text.cut(' ').0.replace(",", "").to_int() else panic("there's no figure")
}

fn is_water(color: TestColor) -> Bool { color.r < 60 and color.b > color.r + 20 }

fn is_rust(color: TestColor) -> Bool { color.r > color.g + 25 and color.r > color.b + 50 }

test "a browser with no GPU is told so" {
  expect open_tab("/").is_visible("This page needs WebGPU.")
}

test "pale ice lies under a dark sky, where Jupiter is full at high tide and then hides the sun" {
  set_time_limit(10m)
  tab = open_world()
  run_for(tab, 4s)
  noon_ice = tab.color_at(canvas, 300, 400)
  expect noon_ice.b > 100
  expect tab.color_at(canvas, 300, 20).b < 40
  expect tab.color_at(canvas, 700, 100).r > 150

  run_for(tab, 7s)
  expect tab.color_at(canvas, 700, 100).r < 60
  expect 40 < tab.color_at(canvas, 300, 400).r < noon_ice.r - 50
}

test "a nick shows dark water, which freezes into a rusty ridge" {
  set_time_limit(10m)
  tab = open_world()
  run_for(tab, 3s)
  expect not is_water(tab.color_at(canvas, 300, 480))

  tap(tab, 300, 480)
  run_for(tab, 1s)
  expect is_water(tab.color_at(canvas, 300, 480))

  run_for(tab, 15s)
  expect is_rust(tab.color_at(canvas, 300, 480))
}

test "cracks run on a rising tide, and stop when the slider takes the tide away" {
  set_time_limit(10m)
  tab = open_world()
  run_for(tab, 3s)
  expect report(tab) == "Day 1 · High tide · 6 cracks running"

  tab.type("Tide strength", "0")
  run_for(tab, 1s)
  expect tab.is_visible("0%") and report(tab) == "Day 1 · No tide · 6 cracks at rest"
}

test "water turns to ice while time runs, and the two always add up to the same total" {
  set_time_limit(10m)
  tab = open_world()
  (ice, water) = (figure(tab, ".ice"), figure(tab, ".water"))
  expect ice > water and ice + water == 27_000

  tab.click("Pause")
  run_for(tab, 8s)
  expect figure(tab, ".ice") == ice and report(tab).contains("Rising tide")

  tab.click("Pause")
  tab.click("Hurry")
  run_for(tab, 4s)
  expect report(tab) == "Day 2 · Slack tide · 6 cracks at rest"
  expect figure(tab, ".ice") - ice == water - figure(tab, ".water") > 0
  expect tab.has_text(css(".balance"), "= 27,000")
}
