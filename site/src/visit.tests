// Helpers for the page's tests. A Visit is the page in a tab that has a GPU, and beside it a twin
// of the page's moon, which says where in the picture to look for a thing. Time runs for the two
// together, and any other step that's done to the twin as well as the page has `both` in its name.
import shading { Vec2, round, vec2 }
import test_tabs { BrowserTab, TestColor, becomes_true, css, open_blank_tab, wait }
import ./camera { Camera }
import ./history
import ./moon { Moon }
import ./stroke
import ./tide { Percent }
import ./viewpoint { Viewpoint }

pub const canvas = css("canvas")

// Each frame costs a test much more than a step does, so the page is hurried and has few frames.
const frame = 100ms
const steps_per_frame = 18

pub type Pixel = (F64, F64)

// `viewpoint` is the twin's.
pub data Visit {
  tab: BrowserTab,
  width: Int,
  height: Int,
  twin: Moon,
  viewpoint: Viewpoint = Viewpoint(),
}

// Meteors are turned off, so that the only new cracks are a test's own.
pub fn Visit.new(width: Int = 960, height: Int = 600) -> Visit {
  tab = open_blank_tab()
  tab.add_gpu()

  // An earlier visit may have left this off, and the terrain is only painted once.
  tab.set_gpu_drawing(true)
  tab.resize(width, height)
  tab.set_frame_rate(10)
  tab.visit("/")
  while not tab.is_visible(css(".console")) { wait(frame) }
  tab.click("Meteors")
  tab.click("Hurry")
  Visit { tab, width, height, twin: history.old_moon() }
}

// The software GPU is slow, so this is for a test that looks at few frames, or none.
pub fn Visit.undrawn(width: Int = 960, height: Int = 600) -> Visit {
  visit = Visit(width: width, height: height)
  visit.tab.set_gpu_drawing(false)
  visit
}

// It has run a little and been paused, and now looks back at Day 1.20, as does its twin.
pub fn Visit.at_first_stop(width: Int = 960, height: Int = 600) -> Visit {
  var visit = Visit(width: width, height: height)
  visit.run(0.3, is_drawn: false)
  visit.tab.press("p")
  visit.rewind_to(0)
  visit.twin = history.old_moon()
  visit
}

pub fn Visit.camera(self) -> Camera {
  Camera { ..@viewpoint.camera, aspect: F32(@width) / F32(@height), pull: @twin.tide().pull() }
}

pub fn Visit.resize_both(edit self, width: Int, height: Int) {
  @tab.resize(width, height)
  (@width, @height) = (width, height)
}

// Lets about this many of the moon's days pass, and draws only the last frame.
pub fn Visit.run(edit self, days: F64, is_drawn: Bool = true) {
  end = F64(@twin.ledger.now) + days * 840
  @run_until(twin => F64(twin.ledger.now) >= end, is_drawn: is_drawn)
}

pub fn Visit.run_until(edit self, is_ready: fn(Moon) -> Bool, is_drawn: Bool = true) {
  @tab.set_gpu_drawing(false)
  loop {
    for _ in 0..steps_per_frame { @twin.step() }
    if is_ready(@twin) { break }
    wait(frame)
  }

  @tab.set_gpu_drawing(is_drawn)
  wait(frame)

  // The page's dial has to show the twin's time of day, to the step.
  expect @tab.attribute(css(".hour"), "stroke-dasharray") == "{@twin.tide().hour} 1"
}

pub fn Visit.draw_frame(self) {
  @tab.set_gpu_drawing(true)
  wait(frame)
  @tab.set_gpu_drawing(false)
}

// The time of day that the page's dial shows.
pub fn Visit.hour(self) -> F64 {
  dashes = @tab.attribute(css(".hour"), "stroke-dasharray") else panic("there's no dial")
  dashes.cut(' ').0.to_float() else panic("there's no hour")
}

// Draws the next frame that's at about this time of day. The twin is left behind.
pub fn Visit.wait_for_hour(self, hour: F64) {
  @tab.set_gpu_drawing(false)
  while not (0 < hour - @hour() <= 0.03) { wait(frame) }
  @tab.set_gpu_drawing(true)
  wait(frame)
}

pub fn Visit.pixel_of(self, place: Vec2) -> Pixel {
  spot = @camera().spot_of(place)
  (F64(spot.x) * F64(@height) + F64(@width) / 2, F64(spot.y) * F64(@height))
}

pub fn Visit.spot_of(self, pixel: Pixel) -> Vec2 {
  vec2(F32(pixel.0) - F32(@width) / 2, F32(pixel.1)) / F32(@height)
}

pub fn Visit.place_at(self, pixel: Pixel) -> Vec2 { @camera().place_at(@spot_of(pixel)) }

pub fn Visit.color_at(self, place: Vec2) -> TestColor {
  (x, y) = @pixel_of(place)
  @tab.color_at(canvas, x, y)
}

// It looks within a speck each way, since one pixel could be in a ridge's dark trough.
pub fn Visit.shows_rust_near(self, place: Vec2) -> Bool {
  List.filled_by(9, k => @color_at(place + vec2(F32(k % 3 - 1), F32(k / 3 - 1)))).any(is_rust)
}

pub fn Visit.point_at(self, place: Vec2) {
  (x, y) = @pixel_of(place)
  @tab.point_at(canvas, x, y)
}

// A mouse that was left on the ice would light a ridge.
pub fn Visit.point_at_sky(self) { @tab.point_at(canvas, 20, 10) }

pub fn Visit.put_finger_on(self, place: Vec2) {
  (x, y) = @pixel_of(place)
  @tab.finger_down(canvas, x, y)
}

pub fn Visit.tap_finger_on(self, place: Vec2) {
  @put_finger_on(place)
  @tab.finger_up()
}

// Presses at the first place, drags through the others, lets go and leaves. Pointer steps are
// slow while the GPU draws, so nothing is drawn until the next run.
pub fn Visit.touch_page(self, path: [Vec2]) {
  @tab.set_gpu_drawing(false)
  @point_at(path[0])
  @tab.pointer_down()
  for place in path[1..] { @point_at(place) }
  @tab.pointer_up()
  @point_at_sky()
}

pub fn Visit.drag_on_page(self, pixels: [Pixel]) {
  for k, (x, y) in pixels {
    @tab.point_at(canvas, x, y)
    if k == 0 { @tab.pointer_down() }
  }

  @tab.pointer_up()
}

// Drags between whole pixels, and returns the places that the page finds along the way.
fn Visit.drag(self, from: Vec2, to: Vec2) -> List<Vec2> {
  camera = @camera()
  height = F32(@height)
  ends = [from, to].map(place => (camera.spot_of(place) * height).map(round) / height)
  @touch_page(ends.map(spot => camera.place_at(spot)))
  stroke.along(ends, camera, camera.aspect)[0]
}

pub fn Visit.set_both_tides(edit self, strength: Percent) {
  @tab.type("Tide strength", "{strength}")
  @twin.strength = strength
}

pub fn Visit.scratch_both(edit self, from: Vec2, to: Vec2) {
  places = @drag(from, to)
  @twin.touch(:start_scratch(places[0], places[1]))
  for k in 2..places.size { @twin.touch(:scratch_on(places[k - 1], places[k])) }
  @twin.touch(:let_go)
}

pub fn Visit.thaw_both(edit self, from: Vec2, to: Vec2) {
  @tab.click("Thaw")
  places = @drag(from, to)
  @tab.click("Thaw")
  for k in 1..places.size { @twin.touch(:thaw(places[k - 1], places[k])) }
}

pub fn Visit.move_twin_view(edit self, from: Vec2, to: Vec2, factor: F64) {
  camera = @camera()
  @viewpoint.fit(camera.aspect, camera.pull)
  @viewpoint.follow(from, to, factor)
}

fn Visit.roll_page(self, from: Pixel, to: Pixel) {
  @tab.key_down("shift")
  @drag_on_page([from, to])
  @tab.key_up("shift")
}

pub fn Visit.roll_both(edit self, from: Pixel, to: Pixel) {
  @roll_page(from, to)
  @move_twin_view(@spot_of(from), @spot_of(to), 1)
}

// Rolls a place to the middle of the window, and zooms all the way in.
pub fn Visit.zoom_both_in_on(edit self, place: Vec2) {
  @tab.set_gpu_drawing(false)

  // The drag is between whole pixels, since the zoom would magnify any rounding by the browser.
  (x, y) = @pixel_of(place)
  from = (x.round(), y.round())
  middle = (F64(@width) / 2, F64(@height) / 2)
  @roll_page(from, middle)
  for _ in 0..12 { @tab.scroll_by(canvas, 0, -300) }
  @point_at_sky()
  @move_twin_view(@spot_of(from), @spot_of(middle), 100)
}

// Turns Rewind on, and shows this stop for a frame.
pub fn Visit.rewind_to(self, stop: Int) {
  @tab.press("r")
  @tab.type("Time", "{stop}")
  wait(frame)
}

pub fn Visit.go_on(self) { @tab.press_in("Go on from here", "enter") }

// The page says that it needs WebGPU by the time that this returns.
pub fn Visit.take_picture_away(self) {
  @tab.set_gpu_drawing(false)
  @tab.lose_gpu(missing_for: 3s)
  expect becomes_true(3s, () => @tab.is_visible("This page needs WebGPU."))
}

pub fn Visit.is_on(self, switch: Str) -> Bool {
  @tab.texts(css("[aria-pressed=true]")).any(label => label == switch)
}

fn Visit.text_of(self, selector: Str) -> Text { @tab.texts(css(selector)).join("") }

pub fn Visit.heading(self) -> Text { @text_of("h1") }

pub fn Visit.report(self) -> Text { @text_of(".report") }

pub fn Visit.crack_words(self) -> Text { @report().split_text(" · ").list()[2] }

pub fn Visit.ice(self) -> Int { @figure(".ice") }

pub fn Visit.water(self) -> Int { @figure(".water") }

// The number at the start of an element's text.
fn Visit.figure(self, selector: Str) -> Int {
  @text_of(selector).cut(' ').0.replace(",", "").to_int() else panic("there's no figure")
}

// All that the page says of the moon, whether that's now or in the past.
pub data Words { report: Text, balance: Text, tide: Text, hour: F64, has_meteors: Bool }

pub fn Visit.words(self) -> Words {
  Words {
    report: @report(),
    balance: @text_of(".balance"),
    tide: @text_of(".tide"),
    hour: @hour(),
    has_meteors: @is_on("Meteors"),
  }
}

pub const usual_hint = "Tap the ice to nick it, or drag to scratch it."
pub const rewind_hint = "During Rewind, a tap or Enter only gives a ridge's age."
pub const idle_rewind_hint = "During Rewind, taps, drags and Enter do nothing to the ice."

// The hint as it is after the next frame.
pub fn Visit.next_hint(self) -> Text {
  wait(frame)
  @text_of(".hint")
}

// The age in that hint, in tenths of a day.
pub fn Visit.next_age(self) -> Int? {
  days = try (try @next_hint().strip_prefix("This ridge froze here ")).strip_suffix(" days ago.")
  days.replace(".", "").to_int()
}

// Draws a frame, and looks within half a speck of each place.
pub fn Visit.lit_among(self, places: [Vec2]) -> List<Vec2> {
  @draw_frame()
  places.filter(place => [-0.5, 0, 0.5].any(off => is_lit(@color_at(place + F32(off)))))
}

pub fn is_about(figure: Int?, expected: Int, within: Int) -> Bool {
  figure is some(found) and (found - expected).abs() <= within
}

pub fn is_ice(color: TestColor) -> Bool { 130 < color.r < 235 and color.b > color.r - 25 }

pub fn is_water(color: TestColor) -> Bool { color.r < 60 and color.r + 20 < color.b < 190 }

pub fn is_rust(color: TestColor) -> Bool { color.r > color.g + 25 and color.r > color.b + 50 }

pub fn is_slush(color: TestColor) -> Bool { color.b > 190 and color.b > color.r + 40 }

// Next to open water, its haze adds some blue.
pub fn is_lit(color: TestColor) -> Bool { color.r > 200 and color.g > 200 and color.b < 140 }

pub fn is_trace(color: TestColor) -> Bool { color.r > color.g + 100 and color.b > color.g + 100 }
