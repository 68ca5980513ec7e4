import test_tabs { BrowserTab, TestColor, css, open_blank_tab, open_tab, wait }

with test_tabs

const canvas = css("canvas")

fn open_world() -> BrowserTab {
  tab = open_blank_tab()
  tab.add_gpu()
  tab.resize(960, 600)
  tab.set_frame_rate(10)
  tab.visit("/")
  wait(300ms)
  tab
}

test "a browser with no GPU is told so" {
  expect open_tab("/").is_visible("This page needs WebGPU.")
}

test "pale ice lies under a black sky" {
  set_time_limit(120s)
  tab = open_world()
  expect tab.color_at(canvas, 300, 400).b > 100
  expect tab.color_at(canvas, 300, 20).b < 40
}
