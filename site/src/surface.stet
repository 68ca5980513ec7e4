// The canvas. It hands its events on to `touching`, which runs taps and drags, to `cursor`, which
// knows what's pointed at, and to `steering`, which moves the view.
import browser
import ./cursor
import ./rewind
import ./steering
import ./touching

pub var canvas: HTMLCanvasElement? = none

task notice_resizing {
  loop {
    await Window.wait_for(["resize"])
    cursor.note_resize()
    touching.note_resize()
  }
}

fn move(event: PointerEvent) {
  cursor.move_over_canvas(event)
  touching.move(event)
}

fn lift(event: PointerEvent) {
  cursor.hover(event)
  was_tap = touching.lift(event)
  if was_tap { cursor.tap_by(event) }
}

// Rewind gives the focus to the Time slider, so that hears Enter too.
pub fn hear_enter(event: KeyEvent) {
  if event.key != "Enter" or event.repeat { return }
  middle = steering.camera.center
  if rewind.is_on { cursor.tap(middle) } else { touching.tap(middle) }
}

pub view Surface() {
  <canvas
    role="img"
    aria-label="The cracked ice of Europa, under Jupiter. Tap to nick it, or drag to scratch it. Enter taps the middle, the arrow keys roll the globe, and plus and minus zoom. During Rewind, a tap or Enter gives the age of the ridge there."
    tabindex="0"
    on.mount={@canvas = element}
    on.pointerenter={cursor.hover(event)}
    on.pointerleave={cursor.leave_canvas()}
    on.pointerdown={touching.press(event)}
    on.pointermove={move(event)}
    on.pointerup={lift(event)}
    on.pointercancel={touching.cancel(event)}
    on.wheel.prevent={steering.hear_wheel(event)}
    on.contextmenu={event.prevent_default()}
    on.keydown={
      steering.hear_key(event)
      hear_enter(event)
    }
  ></canvas>
}
