// The moon as it is now, and as it was at each twentieth of a day in the last ten days.
import shading { Vec2 }
import ./dots
import ./moon { Moon, Touch }
import ./tide { Percent }

const steps_per_stop = tide.steps_per_day / 20
const most_stops = 10 * 20

// Each stop is the whole moon as it first passed that moment, and the oldest comes first. The
// moments that the viewer can look at are numbered as the stops are, and end with now.
pub type Timeline {
  pub readonly present: Moon,
  pub readonly looking_at: Int? = none,
  pub readonly trace: List<Vec2> = [],
  stops: List<Moon>,
}

pub fn Timeline.new(take moon: Moon) -> Timeline {
  require moon.ledger.now % steps_per_stop == 0

  Timeline { stops: [moon.duplicate()], present: moon }
}

// The number of the moment that's now. If that falls on a stop, it stands in for the stop.
pub fn Timeline.last_moment(self) -> Int {
  if @present.ledger.now % steps_per_stop == 0 { @stops.size - 1 } else { @stops.size }
}

pub fn Timeline.shown(self) -> read Moon {
  if @looking_at is some(moment) and moment < @last_moment() { @stops[moment] } else { @present }
}

// These three do nothing while the viewer looks back.
pub fn Timeline.set(edit self, strength: Percent, meteor_aim: Vec2?) {
  if @looking_at is not none { return }
  @present.strength = strength
  @present.meteor_aim = meteor_aim
}

pub fn Timeline.touch(edit self, touch: Touch) {
  if @looking_at is none { @present.touch(touch) }
}

pub fn Timeline.step(edit self) {
  if @looking_at is not none { return }
  @present.step()
  if @present.ledger.now % steps_per_stop != 0 { return }

  if @stops.size == most_stops { _ = @stops.remove(0) }
  @stops.push(@present.duplicate())
}

// Lets go of any scratch, and stops the moon.
pub fn Timeline.rewind(edit self) {
  @touch(:let_go)
  @looking_at = @last_moment()
}

pub fn Timeline.look_at(edit self, moment: Int) {
  if @looking_at is not none and 0 <= moment <= @last_moment() { @looking_at = moment }
}

pub fn Timeline.return_to_now(edit self) { @looking_at = none }

// Makes the shown moment now, and drops the later ones. Nobody holds a scratch that was in hand
// then.
pub fn Timeline.go_on(edit self) {
  if @looking_at is some(moment) and moment < @last_moment() {
    @trace = dots.added_since(@stops[moment].ledger.now, @present)
    @present = @stops[moment].duplicate()
    @present.touch(:let_go)
    @stops.truncate(moment + 1)
  }

  @looking_at = none
}

pub fn Timeline.clear_trace(edit self) { @trace = [] }
