// Keeps the world going: passes the viewer's touches to the moon, steps it, and draws it.
import browser
import gpu
import graphics
import shading { Vec2 }
import ./controls
import ./cursor
import ./history
import ./moon { Moon }
import ./picture { Painter }
import ./pointing { LitRidge }
import ./reading { Lookback, Reading }
import ./rewind { Request }
import ./steering
import ./surface
import ./timeline { Timeline }
import ./touching
import ./window_size { WindowSize }

const steps_per_second = 60

// Every pixel is shaded several times, so a very large window is drawn a little softer.
const most_pixels = 3_000_000

pub var lacks_gpu = false
pub var has_picture = false
pub var latest: Reading? = none
pub var lookback: Lookback? = none
pub var has_trace = false
pub var lit: LitRidge? = none

// This is all that lasts on the GPU, so the moon itself survives the loss of one.
var gpu_painter: Painter? = none

// A browser may take its GPU away, as after a long sleep, and then have none for a while.
task find_gpu {
  loop {
    @lacks_gpu = not await gpu.start()
    if not @lacks_gpu {
      @gpu_painter = Painter()
      await gpu.lost()
      @gpu_painter = none
      @has_picture = false
      touching.note_picture_lost()
    }

    await sleep(2s)
  }
}

task run_world {
  run while surface.canvas is some(canvas)

  var first_moon = history.old_moon()
  first_moon.meteor_aim = meteor_aim()
  var timeline = Timeline(first_moon)
  var last_frame = await Window.next_frame(), steps_due = 0.25
  loop {
    frame = await next_frame_or_request()
    obey_viewer(edit timeline)
    now = frame else continue

    // A hidden tab gets no frames, so the gap is limited.
    seconds = min(now - last_frame, 100) / 1000
    last_frame = now
    painter = @gpu_painter else continue

    steps_due += seconds * steps_per_second * F64(controls.speed)
    while steps_due >= 1 {
      timeline.step()
      steps_due -= 1
    }

    show(timeline, canvas, painter)
  }
}

// A request doesn't wait for a frame, since it may reset the very control that the viewer uses
// next.
fn next_frame_or_request() -> F64? {
  await race(
    () => some(await Window.next_frame()),
    () => {
      await until rewind.has_requests
      none
    },
  )
}

fn meteor_aim() -> Vec2? {
  if controls.has_meteors { steering.camera.center } else { none }
}

fn obey_viewer(edit timeline: Timeline) {
  timeline.set(controls.strength, meteor_aim())
  for touch in touching.take_touches() { timeline.touch(touch) }
  for request in rewind.take_requests() { carry_out(request, edit timeline) }
}

fn carry_out(request: Request, edit timeline: Timeline) {
  was_rewound = timeline.looking_at is not none
  match request {
    :toggle if not was_rewound => timeline.rewind()
    :toggle => timeline.return_to_now()
    :look_at(moment) => timeline.look_at(moment)
    :go_on => {
      timeline.go_on()
      controls.resume()
    }
    :clear_trace => timeline.clear_trace()
  }

  if request is :toggle | :look_at(_) { controls.take_settings_of(timeline.shown()) }
  @lookback = reading.lookback(timeline)
  @has_trace = not timeline.trace.is_empty()
  @latest = Reading(timeline.shown())
  if rewind.is_on != was_rewound {
    touching.note_rewind_switched()
    cursor.forget_tap()
  }
}

fn ridge_to_light(moon: Moon) -> LitRidge? {
  if not controls.lets_ridges_light { return none }
  pointing.ridge_at(moon.ledger, try cursor.pointed_place())
}

fn show(timeline: Timeline, canvas: HTMLCanvasElement, painter: Painter) {
  moon = timeline.shown()
  graphics.resize_to_display(canvas, most_pixels: most_pixels)
  size = WindowSize { width: F64(canvas.width), height: F64(canvas.height) }
  steering.fit(size, moon.tide().pull())
  @lit = ridge_to_light(moon)
  painter.draw(canvas, moon, timeline.trace, @lit?.id, steering.camera, controls.shows_bonds)
  @has_picture = true
  @latest = Reading(moon)
}
