// The page.
import site
import ./buttons
import ./controls { Hint, Switches, TideSlider }
import ./cursor
import ./gauges { Balance, Dial, Status }
import ./play
import ./rewind { TimeControls }
import ./surface { Surface }

// The springs are nearly all of a step's work, and run several times faster as Wasm.
const config = site.Config { wasm: ["site/src/sheet"] }

view Page() {
  <main
    class="dark"
    on.keydown={controls.press(event)}
    on.pointermove={cursor.move_on_page(event)}
    on.pointerup={buttons.note_release(event)}
  >
    <Surface/>
    <header class="masthead">
      <h1>
        if play.lookback is some(lookback) {
          "Looking back at {lookback.day_words()}"
        } else {
          "Cracks of Europa"
        }
      </h1>
      if play.lacks_gpu {
        <p role="alert">"This page needs WebGPU."</p>
      } else if play.latest is some(reading) {
        <Status reading={reading}/>
        <Hint/>
      }
    </header>
    if play.latest is some(reading) {
      <section class="console" aria-label="Controls">
        <TimeControls/>
        <Dial tide={reading.tide}/>
        <TideSlider/>
        <Balance reading={reading}/>
        <Switches/>
      </section>
    }
  </main>
}
