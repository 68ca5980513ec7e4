// The page.
import site
import ./play
import ./surface { Surface }

// The springs are nearly all of a step's work, and run several times faster as Wasm.
const config = site.Config { wasm: ["site/src/sheet"] }

view Page() {
  <main>
    <Surface/>
    if play.lacks_gpu { <p>"This page needs WebGPU."</p> }
  </main>
}
