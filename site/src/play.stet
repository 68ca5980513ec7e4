// Keeps the world going: passes the viewer's touches to the moon, steps it, and draws it.
import browser
import gpu
import graphics
import ./controls
import ./history
import ./moon { Moon }
import ./picture { Painter }
import ./reading { Reading }
import ./surface

const steps_per_second = 60

// Every pixel is shaded several times, so a very large window is drawn a little softer.
const most_pixels = 3_000_000

pub var lacks_gpu = false
pub var latest: Reading? = none

// This is all that lasts on the GPU, so the moon itself survives the loss of one.
var gpu_painter: Painter? = none

// A browser may take its GPU away, as after a long sleep, and then have none for a while.
task find_gpu {
  loop {
    @lacks_gpu = not await gpu.start()
    if not @lacks_gpu {
      @gpu_painter = Painter()
      await gpu.lost()
      @gpu_painter = none
      surface.lose_picture()
    }

    await sleep(2s)
  }
}

task run_world {
  run while surface.canvas is some(canvas)

  var moon = history.old_moon()
  var last_frame = await Window.next_frame(), steps_due = 0.25
  loop {
    now = await Window.next_frame()

    // A hidden tab gets no frames, so the gap is limited.
    seconds = min(now - last_frame, 100) / 1000
    last_frame = now
    painter = @gpu_painter else continue

    obey_viewer(edit moon)
    steps_due += seconds * steps_per_second * F64(controls.speed)
    while steps_due >= 1 {
      moon.step()
      steps_due -= 1
    }

    show(moon, canvas, painter)
  }
}

fn obey_viewer(edit moon: Moon) {
  moon.strength = controls.strength
  moon.meteor_aim = if controls.has_meteors { surface.viewpoint.center } else { none }
  for touch in surface.take_touches() { moon.touch(touch) }
}

fn show(moon: Moon, canvas: HTMLCanvasElement, painter: Painter) {
  graphics.resize_to_display(canvas, most_pixels: most_pixels)
  surface.fit(F32(canvas.width) / F32(max(canvas.height, 1)), moon.tide().pull())
  painter.draw(canvas, moon, surface.viewpoint, controls.shows_bonds)
  surface.gain_picture()
  @latest = Reading(moon)
}
