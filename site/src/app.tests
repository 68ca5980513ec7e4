import test_tabs { BrowserTab, TestColor, css, open_blank_tab, open_tab, wait }

with test_tabs

const canvas = css("canvas")

fn open_world() -> BrowserTab {
  tab = open_blank_tab()
  tab.add_gpu()
  tab.resize(960, 600)
  tab.set_frame_rate(10)
  tab.visit("/")
  wait(100ms)
  tab
}

// Drawing is slow in a test, so this only draws the last frame of the wait.
fn run_for(tab: BrowserTab, time: Duration) {
  tab.set_gpu_drawing(false)
  wait(time - 100ms)
  tab.set_gpu_drawing(true)
  wait(100ms)
}

fn tap(tab: BrowserTab, x: F64, y: F64) {
  tab.point_at(canvas, x, y)
  tab.pointer_down()
  tab.pointer_up()
}

fn is_water(color: TestColor) -> Bool { color.r < 60 and color.b > color.r + 20 }

fn is_rust(color: TestColor) -> Bool { color.r > color.g + 25 and color.r > color.b + 50 }

test "a browser with no GPU is told so" {
  expect open_tab("/").is_visible("This page needs WebGPU.")
}

test "pale ice lies under a dark sky, where Jupiter is full at high tide and then hides the sun" {
  set_time_limit(10m)
  tab = open_world()
  run_for(tab, 4s)
  noon_ice = tab.color_at(canvas, 300, 400)
  expect noon_ice.b > 100
  expect tab.color_at(canvas, 300, 20).b < 40
  expect tab.color_at(canvas, 700, 100).r > 150

  run_for(tab, 7s)
  expect tab.color_at(canvas, 700, 100).r < 60
  expect 40 < tab.color_at(canvas, 300, 400).r < noon_ice.r - 50
}

test "a nick shows dark water, which freezes into a rusty ridge" {
  set_time_limit(10m)
  tab = open_world()
  run_for(tab, 3s)
  expect not is_water(tab.color_at(canvas, 300, 480))

  tap(tab, 300, 480)
  run_for(tab, 1s)
  expect is_water(tab.color_at(canvas, 300, 480))

  run_for(tab, 15s)
  expect is_rust(tab.color_at(canvas, 300, 480))
}
