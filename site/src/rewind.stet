// The controls for looking back. A var can't hold the moon, so they leave requests for the task
// that does.
import ./play
import ./reading { Lookback }
import ./surface

pub type Request = toggle | look_at(moment: Int) | go_on | clear_trace

var requests = List<Request>()
pub live has_requests = not @requests.is_empty()
pub live is_on = play.lookback is not none

// There's nothing to rewind until the moon has been shown.
pub fn ask(request: Request) {
  if play.latest is not none { @requests.push(request) }
}

// The requests since this was last called, in order.
pub fn take_requests() -> List<Request> { replace(edit @requests, []) }

pub view TimeControls() {
  if not @is_on and not play.has_trace { return }

  <div class="past">
    if play.lookback is some(lookback) {
      <TimeSlider lookback={lookback}/>
      <button class="primary small" on.click={ask(:go_on)}>"Go on from here"</button>
    }
    if play.has_trace {
      <button class="small" on.click={ask(:clear_trace)}>"Clear trace"</button>
    }
    if not @is_on { <p>"Dots show the dropped days."</p> }
  </div>
}

view TimeSlider(lookback: Lookback) {
  <label class="time">
    <span>"Time"<b>{lookback.moment_words()}</b></span>
    <input
      type="range"
      aria-label="Time"
      aria-valuetext={lookback.moment_words()}
      min="0"
      max={lookback.last_moment}
      value={lookback.moment}
      on.input={ask(:look_at(value))}
      on.keydown={surface.hear_enter(event)}
      autofocus
    />
  </label>
}
