// The controls for looking back. A var can't hold the moon, so they leave requests for the task
// that does.
import ./play
import ./reading { Lookback }

pub type Request = toggle | look_at(moment: Int) | go_on

var requests = List<Request>()
pub live has_requests = not @requests.is_empty()
pub live is_on = play.lookback is not none

// There's nothing to rewind until the moon has been shown.
pub fn ask(request: Request) {
  if play.latest is not none { @requests.push(request) }
}

// The requests since this was last called, in order.
pub fn take_requests() -> List<Request> { replace(edit @requests, []) }

pub view TimeControls() {
  if play.lookback is some(lookback) {
    <div class="past">
      <TimeSlider lookback={lookback}/>
      <button class="primary small" on.click={ask(:go_on)}>"Go on from here"</button>
    </div>
  }
}

view TimeSlider(lookback: Lookback) {
  <label class="time">
    <span>"Time"<b>{lookback.moment_words()}</b></span>
    <input
      type="range"
      aria-label="Time"
      aria-valuetext={lookback.moment_words()}
      min="0"
      max={lookback.last_moment}
      value={lookback.moment}
      on.input={ask(:look_at(value))}
      autofocus
    />
  </label>
}
