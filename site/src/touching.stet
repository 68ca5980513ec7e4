// What taps and drags do. A tap nicks the ice and a drag scratches it, unless Thaw is on. Two
// fingers, a drag with Shift or any other button, or one from the sky roll the globe.
import browser
import shading { Vec2 }
import extra/gestures { Pointers }
import ./buttons
import ./controls
import ./moon { Touch }
import ./play
import ./rewind
import ./steering
import ./stroke
import ./window_size { WindowSize, spot_of }

// A press is `undecided` until it works on the ice, since it may be a tap or the first finger of a
// pinch. During Rewind it never gets further. An `idle` one does nothing, and isn't even a tap.
type Drag = undecided | scratching | thawing | rolling | idle

var pointers = Pointers()
var touches = List<Touch>()

// What the pointers that are down are doing. It's none while there aren't any.
var drag: Drag? = none
pub live is_pressed = @drag is not none

// Whether the pointers that are down have moved too far for a tap.
pub var is_dragging = false

// The touches since this was last called, in order.
pub fn take_touches() -> List<Touch> { replace(edit @touches, []) }

// Every nick, cut and thaw goes through here, so none is made blind or in the past.
fn send(touch: Touch) {
  if not play.has_picture or rewind.is_on { return }

  // A touch would seem to do nothing while time stood still.
  controls.resume()
  @touches.push(touch)
}

pub fn tap(at: Vec2) {
  send(if controls.is_thawing { :thaw(at, at) } else { :nick(at) })
}

type Cause = viewer | page

// However a drag ends, this lets go of its scratch. That ends a pause if it's the viewer's doing.
fn end_drag(cause: Cause, next: Drag?) {
  if @drag == :scratching {
    @touches.push(:let_go)
    if cause == :viewer { controls.resume() }
  }

  @drag = next
  if next is none { @is_dragging = false }
}

pub fn press(event: PointerEvent) {
  // The picture might be back by the time that this pointer moved or lifted.
  if not play.has_picture { return }

  @pointers.press(event)
  end_drag(:viewer, next: drag_begun_by(event))
}

fn drag_begun_by(event: PointerEvent) -> Drag {
  is_in_sky = steering.camera.depth(spot_of(event)) < 0
  if is_in_sky or event.button != 0 or event.shift or @pointers.count() > 1 { return :rolling }
  if buttons.follows_click(event) { :idle } else { :undecided }
}

pub fn move(event: PointerEvent) {
  if @drag is some(:undecided | :scratching | :thawing) and not rewind.is_on {
    drag_over_ice(event)
  } else if @pointers.move(event) is some(motion) {
    @is_dragging = true
    if @drag == :rolling { steering.follow(motion, WindowSize.of(event)) }
  }
}

fn drag_over_ice(event: PointerEvent) {
  size = WindowSize.of(event)
  var path = List<Vec2>()
  for part in moves_in(event) {
    motion = @pointers.move(part) else continue
    @is_dragging = true
    (from, to) = size.ends_of(motion)
    if path.is_empty() { path.push(from) }
    path.push(to)
  }

  for count, places in stroke.along(path, steering.camera, size.aspect()) {
    // A drag that leaves the ice ends as if the pointer had lifted, and is new if it comes back.
    if count > 0 { end_drag(:viewer, next: :undecided) }
    for k in 1..places.size { work_on(places[k - 1], places[k]) }
  }
}

// A browser merges a frame's moves into one event, which would cut a quick drag's corners.
fn moves_in(event: PointerEvent) -> List<PointerEvent> {
  merged = browser.event_of(event.handle)?.as<browser.PointerEvent>() else return [event]
  moves = merged.get_coalesced_events().map(part => PointerEvent {
    ..event,
    x: event.x + (part.client_x - event.client_x),
    y: event.y + (part.client_y - event.client_y),
    client_x: part.client_x,
    client_y: part.client_y,
  })

  if moves.is_empty() { [event] } else { moves }
}

fn work_on(from: Vec2, to: Vec2) {
  if @drag == :undecided and controls.is_thawing { @drag = :thawing }
  match @drag {
    some(:thawing) => send(:thaw(from, to))
    some(:scratching) => send(:scratch_on(from, to))
    else => {
      send(:start_scratch(from, to))
      @drag = :scratching
    }
  }
}

// Returns whether it was a tap, even one that left the ice alone, as in the sky or during Rewind.
pub fn lift(event: PointerEvent) -> Bool {
  is_tap = @pointers.lift(event) and @drag != :idle
  if is_tap and @drag == :undecided { tap(steering.camera.place_at(spot_of(event))) }
  release()
  is_tap
}

pub fn cancel(event: PointerEvent) {
  @pointers.cancel(event)
  release()
}

// A finger that's still down can go on rolling the globe, but doesn't start a new scratch.
fn release() {
  end_drag(:viewer, next: if @pointers.count() > 0 { :rolling } else { none })
}

// A change of size moves the ice away from under the pointer, so a scratch starts afresh.
pub fn note_resize() {
  if @drag == :scratching { end_drag(:page, next: :undecided) }
}

// When Rewind goes on or off, the rest of a tap, a scratch or a thaw does nothing. It mustn't roll
// the globe either, since that would move the meteors' aim.
pub fn note_rewind_switched() {
  if @is_pressed and @drag != :rolling { end_drag(:page, next: :idle) }
}

pub fn note_picture_lost() {
  @pointers = Pointers()
  end_drag(:page, next: none)
}
