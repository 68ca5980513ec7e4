// Where the viewer is pointing. A tapped place goes with the ice as that moves, and comes before
// the mouse, which keeps to its spot in the window.
import browser
import shading { Vec2 }
import ./play
import ./rewind
import ./steering
import ./touching
import ./window_size { spot_of }

// `spot` is where it's hovering over the canvas, and `pixel` is where on the page it last moved to.
// It's stale from a change of the window's size until it next moves.
data Mouse { spot: Vec2? = none, pixel: (F64, F64)? = none, is_stale: Bool = false }

var mouse = Mouse {}
var tapped_place: Vec2? = none

pub fn pointed_place() -> Vec2? {
  if touching.is_dragging { return none }
  if @tapped_place is some(place) { return place }
  if @mouse.is_stale { none } else { ice_at(try @mouse.spot) }
}

fn ice_at(spot: Vec2) -> Vec2? {
  if steering.camera.depth(spot) < 0 { none } else { steering.camera.place_at(spot) }
}

// A tap only points during Rewind.
pub fn tap(place: Vec2?) {
  if play.has_picture and rewind.is_on { @tapped_place = place }
}

// A click leaves the pointing to the mouse, which is still there.
pub fn tap_by(event: PointerEvent) {
  tap(if event.touch or event.pen { ice_at(spot_of(event)) } else { none })
}

pub fn forget_tap() { @tapped_place = none }

// A finger doesn't hover, and nor does a drag that began on the controls or lost its picture.
pub fn hover(event: PointerEvent) {
  is_stray_drag = not touching.is_pressed and is_button_down(event)
  @mouse.spot = if event.touch or is_stray_drag { none } else { spot_of(event) }
}

fn is_button_down(event: PointerEvent) -> Bool {
  raw = browser.event_of(event.handle)?.as<browser.PointerEvent>() else return false
  raw.buttons != 0
}

pub fn leave_canvas() { @mouse.spot = none }

// A mouse that moves over the canvas takes over from a tap.
pub fn move_over_canvas(event: PointerEvent) {
  hover(event)
  if is_fresh_mouse(event) { forget_tap() }
}

// This hears each move on the page, after the canvas has heard any that's over it.
pub fn move_on_page(event: PointerEvent) {
  if is_fresh_mouse(event) {
    @mouse = Mouse { ..@mouse, pixel: pixel_of(event), is_stale: false }
  }
}

// A browser also sends moves for a mouse that's still, and those leave it stale.
fn is_fresh_mouse(move: PointerEvent) -> Bool {
  not move.touch and (not @mouse.is_stale or @mouse.pixel != pixel_of(move))
}

fn pixel_of(event: PointerEvent) -> (F64, F64) { (event.client_x, event.client_y) }

pub fn note_resize() { @mouse.is_stale = true }
