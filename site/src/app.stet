// The page, which steps the moon 60 times a second and draws it on each frame.
import browser
import gpu
import graphics
import site
import ./camera { Camera }
import ./history
import ./ice { Ice }
import ./picture

// The springs are nearly all of a step's work, and run about ten times faster as Wasm.
const config = site.Config { wasm: ["site/src/sheet"] }

const step_seconds = 1.0 / 60.0

var screen: HTMLCanvasElement? = none
var has_gpu: Bool? = none

// A browser may take its GPU away, as after a long sleep, and then have none for a while.
task find_gpu {
  loop {
    @has_gpu = await gpu.start()
    if @has_gpu == true {
      await gpu.lost()
      @has_gpu = none
    }

    await sleep(2s)
  }
}

task play {
  run while @has_gpu == true and @screen is some(canvas)

  var moon = history.old_moon(1)
  moon.nick(Camera {}.center)
  ice = Ice()
  var last_frame = await Window.next_frame(), unspent = step_seconds / 4.0
  loop {
    now = await Window.next_frame()

    // Steps are all the same length. A hidden tab gets no frames, so the gap is limited.
    unspent = min(unspent + (now - last_frame) / 1000.0, 6.25 * step_seconds)
    last_frame = now
    while unspent >= step_seconds {
      moon.step()
      unspent -= step_seconds
    }

    graphics.resize_to_display(canvas)
    aspect = F32(canvas.width) / F32(max(canvas.height, 1))
    picture.draw(canvas, ice, moon, Camera { aspect, pull: moon.tide().pull() })
  }
}

view Page() {
  <main>
    <canvas role="img" aria-label="The ice of Europa" on.mount={@screen = element}></canvas>
    if @has_gpu == false { <p>"This page needs WebGPU."</p> }
  </main>
}
