// The canvas, and what the pointer does on it. A tap nicks the ice and a drag scratches it. The
// wheel or a pinch zooms, and two fingers, a drag with any other button or one from the sky roll
// the globe. The mouse points at whatever it's over, and during Rewind so does a tap.
import browser
import shading { Vec2 }
import extra/gestures { Pointers }
import ./buttons
import ./controls
import ./moon { Touch }
import ./rewind
import ./steering
import ./stroke
import ./window_size { WindowSize, spot_of }

// What a drag that's under way is doing.
type Drag = undecided | scratching | thawing | rolling | pointing | idle

pub var canvas: HTMLCanvasElement? = none
var touches = List<Touch>()
var pointers = Pointers()
var drag = Drag.undecided
var has_picture = false

// Whether the pointers that are down have moved too far for a tap.
var has_dragged = false

// The mouse keeps to its spot while the ice moves under it, but a tapped place goes with the ice.
var hovered_spot: Vec2? = none
var tapped_place: Vec2? = none

// Where in the window the mouse last moved to, and whether the window has changed size since.
var mouse_pixel: (F64, F64)? = none
var has_resized = false

// A change of size moves the ice away from under the pointer. That's not a touch, so it doesn't end
// a pause.
task notice_resizing {
  loop {
    await Window.wait_for(["resize"])
    @has_resized = true
    if @drag == :scratching {
      @touches.push(:let_go)
      @drag = :undecided
    }
  }
}

// This hears moves anywhere on the page. A browser also sends some for a mouse that hasn't moved.
pub fn note_move(event: PointerEvent) {
  pixel = (event.client_x, event.client_y)
  if event.touch or @mouse_pixel == pixel { return }
  @mouse_pixel = pixel
  @has_resized = false
}

pub fn pointed_place() -> Vec2? {
  if @has_dragged and @pointers.count() > 0 { return none }
  if @tapped_place is some(place) { return place }
  if @has_resized { none } else { ice_at(try @hovered_spot) }
}

fn ice_at(spot: Vec2) -> Vec2? {
  if steering.camera.depth(spot) < 0 { none } else { steering.camera.place_at(spot) }
}

fn point_by_tap(place: Vec2?) {
  if @has_picture and rewind.is_on { @tapped_place = place }
}

pub fn forget_tap() { @tapped_place = none }

// The touches since this was last called, in order.
pub fn take_touches() -> List<Touch> { replace(edit @touches, []) }

// Every touch that the viewer makes goes through here, so none is made blind or in the past.
fn send(touch: Touch) {
  if not @has_picture or rewind.is_on { return }

  // A touch would seem to do nothing while time stood still.
  controls.resume()
  @touches.push(touch)
}

pub fn gain_picture() { @has_picture = true }

// A gesture that's under way ends here. That's not the viewer's doing, so it doesn't end a pause.
pub fn lose_picture() {
  if @drag == :scratching { @touches.push(:let_go) }
  @has_picture = false
  @pointers = Pointers()
  @drag = :rolling
}

// The rest of a tap, a scratch or a thaw does nothing. It mustn't roll the globe either, since that
// would move the meteors' aim.
pub fn drop_gesture() {
  if @drag != :rolling { @drag = :idle }
}

fn press(event: PointerEvent) {
  // The picture might be back by the time that this pointer moved or lifted.
  if not @has_picture { return }

  end_drag()
  if @pointers.count() == 0 { @has_dragged = false }
  @pointers.press(event)
  is_in_sky = steering.camera.depth(spot_of(event)) < 0
  is_rolling = is_in_sky or event.button != 0 or event.shift or @pointers.count() > 1

  // A press does nothing to the ice yet, since it may be the first finger of a pinch.
  @drag = if is_rolling {
    :rolling
  } else if buttons.follows_click(event) {
    :idle
  } else if rewind.is_on {
    :pointing
  } else {
    :undecided
  }
}

// A browser merges a frame's moves into one event, which would cut a quick drag's corners.
fn moves_in(event: PointerEvent) -> List<PointerEvent> {
  merged = browser.event_of(event.handle)?.as<browser.PointerEvent>() else return [event]
  moves = merged.get_coalesced_events().map(part => PointerEvent {
    ..event,
    x: event.x + (part.client_x - event.client_x),
    y: event.y + (part.client_y - event.client_y),
    client_x: part.client_x,
    client_y: part.client_y,
  })

  if moves.is_empty() { [event] } else { moves }
}

fn is_button_down(event: PointerEvent) -> Bool {
  raw = browser.event_of(event.handle)?.as<browser.PointerEvent>() else return false
  raw.buttons != 0
}

// A finger doesn't hover, and nor does a drag that began on the controls or lost its picture.
fn hover(event: PointerEvent) {
  is_stray_drag = @pointers.count() == 0 and is_button_down(event)
  @hovered_spot = if event.touch or is_stray_drag { none } else { spot_of(event) }
}

fn move(event: PointerEvent) {
  hover(event)
  note_move(event)
  if not event.touch and not @has_resized { forget_tap() }

  if @drag is :undecided | :scratching | :thawing {
    drag_over_ice(event)
  } else if @pointers.move(event) is some(motion) {
    @has_dragged = true
    if @drag == :rolling { steering.follow(motion, WindowSize.of(event)) }
  }
}

fn drag_over_ice(event: PointerEvent) {
  size = WindowSize.of(event)
  var path = List<Vec2>()
  for part in moves_in(event) {
    motion = @pointers.move(part) else continue
    @has_dragged = true
    (from, to) = size.ends_of(motion)
    if path.is_empty() { path.push(from) }
    path.push(to)
  }

  for count, places in stroke.along(path, steering.camera, size.aspect()) {
    if count > 0 { start_afresh() }
    for k in 1..places.size { work_on(places[k - 1], places[k]) }
  }
}

// A drag that leaves the ice ends as if the pointer had lifted, and is a new one if it comes back.
fn start_afresh() {
  end_drag()
  @drag = :undecided
}

fn work_on(from: Vec2, to: Vec2) {
  if @drag == :undecided and controls.is_thawing { @drag = :thawing }
  match @drag {
    :thawing => send(:thaw(from, to))
    :scratching => send(:scratch_on(from, to))
    else => {
      send(:start_scratch(from, to))
      @drag = :scratching
    }
  }
}

fn tap(at: Vec2) {
  send(if controls.is_thawing { :thaw(at, at) } else { :nick(at) })
}

fn lift(event: PointerEvent) {
  hover(event)
  is_tap = @pointers.lift(event)
  if is_tap and @drag == :undecided { tap(steering.camera.place_at(spot_of(event))) }

  // A click leaves the pointing to the mouse, which is still there.
  if is_tap and @drag != :idle {
    point_by_tap(if event.touch or event.pen { ice_at(spot_of(event)) } else { none })
  }

  end_drag()
}

fn cancel(event: PointerEvent) {
  @pointers.cancel(event)
  end_drag()
}

// A finger that's still down can go on rolling the globe, but doesn't start a new scratch.
fn end_drag() {
  if @drag == :scratching { send(:let_go) }
  @drag = :rolling
}

// Rewind gives the focus to the Time slider, so that hears Enter too.
pub fn hear_enter(event: KeyEvent) {
  if event.key != "Enter" or event.repeat { return }
  if rewind.is_on { point_by_tap(steering.camera.center) } else { tap(steering.camera.center) }
}

pub view Surface() {
  <canvas
    role="img"
    aria-label="The cracked ice of Europa, under Jupiter. Tap to nick it, or drag to scratch it. Enter taps the middle, the arrow keys roll the globe, and plus and minus zoom. During Rewind, a tap or Enter gives the age of the ridge there."
    tabindex="0"
    on.mount={@canvas = element}
    on.pointerenter={hover(event)}
    on.pointerleave={@hovered_spot = none}
    on.pointerdown={press(event)}
    on.pointermove={move(event)}
    on.pointerup={lift(event)}
    on.pointercancel={cancel(event)}
    on.wheel.prevent={steering.hear_wheel(event)}
    on.contextmenu={event.prevent_default()}
    on.keydown={
      steering.hear_key(event)
      hear_enter(event)
    }
  ></canvas>
}
