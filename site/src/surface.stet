// The canvas, and where the viewer is pointing on it.
import browser
import shading { Vec2 }
import ./play
import ./rewind
import ./steering
import ./touching
import ./window_size { spot_of }

pub var canvas: HTMLCanvasElement? = none

// The mouse keeps to its spot while the ice moves under it, but a tapped place goes with the ice.
var hovered_spot: Vec2? = none
var tapped_place: Vec2? = none

// Where in the window the mouse last moved to, and whether the window has changed size since.
var mouse_pixel: (F64, F64)? = none
var has_resized = false

task notice_resizing {
  loop {
    await Window.wait_for(["resize"])
    @has_resized = true
    touching.note_resize()
  }
}

// This hears moves anywhere on the page. A browser also sends some for a mouse that hasn't moved.
pub fn note_move(event: PointerEvent) {
  pixel = (event.client_x, event.client_y)
  if event.touch or @mouse_pixel == pixel { return }
  @mouse_pixel = pixel
  @has_resized = false
}

pub fn pointed_place() -> Vec2? {
  if touching.is_dragging { return none }
  if @tapped_place is some(place) { return place }
  if @has_resized { none } else { ice_at(try @hovered_spot) }
}

fn ice_at(spot: Vec2) -> Vec2? {
  if steering.camera.depth(spot) < 0 { none } else { steering.camera.place_at(spot) }
}

fn point_by_tap(place: Vec2?) {
  if play.has_picture and rewind.is_on { @tapped_place = place }
}

pub fn forget_tap() { @tapped_place = none }

fn is_button_down(event: PointerEvent) -> Bool {
  raw = browser.event_of(event.handle)?.as<browser.PointerEvent>() else return false
  raw.buttons != 0
}

// A finger doesn't hover, and nor does a drag that began on the controls or lost its picture.
fn hover(event: PointerEvent) {
  is_stray_drag = not touching.is_pressed and is_button_down(event)
  @hovered_spot = if event.touch or is_stray_drag { none } else { spot_of(event) }
}

fn move(event: PointerEvent) {
  hover(event)
  note_move(event)
  if not event.touch and not @has_resized { forget_tap() }
  touching.move(event)
}

fn lift(event: PointerEvent) {
  hover(event)

  // A click leaves the pointing to the mouse, which is still there.
  if touching.lift(event) {
    point_by_tap(if event.touch or event.pen { ice_at(spot_of(event)) } else { none })
  }
}

// Rewind gives the focus to the Time slider, so that hears Enter too.
pub fn hear_enter(event: KeyEvent) {
  if event.key != "Enter" or event.repeat { return }
  if rewind.is_on {
    point_by_tap(steering.camera.center)
  } else {
    touching.tap(steering.camera.center)
  }
}

pub view Surface() {
  <canvas
    role="img"
    aria-label="The cracked ice of Europa, under Jupiter. Tap to nick it, or drag to scratch it. Enter taps the middle, the arrow keys roll the globe, and plus and minus zoom. During Rewind, a tap or Enter gives the age of the ridge there."
    tabindex="0"
    on.mount={@canvas = element}
    on.pointerenter={hover(event)}
    on.pointerleave={@hovered_spot = none}
    on.pointerdown={touching.press(event)}
    on.pointermove={move(event)}
    on.pointerup={lift(event)}
    on.pointercancel={touching.cancel(event)}
    on.wheel.prevent={steering.hear_wheel(event)}
    on.contextmenu={event.prevent_default()}
    on.keydown={
      steering.hear_key(event)
      hear_enter(event)
    }
  ></canvas>
}
