// The moon as it is now, and as it was at each twentieth of a day in the last ten days.
import shading { Vec2 }
import ./lattice { BondId }
import ./moon { Moon, Touch }
import ./promised { twentieth_of_day }
import ./sheet
import ./tide { Percent }
import ./trace { dots_added_since }

const steps_per_stop = tide.steps_per_day / 20
const most_stops = 10 * 20

// Each stop is the whole moon as it first passed that moment, and the oldest comes first. The
// moments that the viewer can look at are numbered as the stops are, and end with now.
pub type Timeline {
  pub readonly present: Moon,
  pub readonly looking_at: Int? = none,
  pub readonly trace: List<Vec2> = [],
  stops: List<Moon>,
}
  // There's a stop at every twentieth of a day up to now, for at most ten days.
  claim 1 <= @stops.size <= promised.most_stops
    and @stops[0].ledger.now >= 0
    and @stops[0].ledger.now % twentieth_of_day == 0
  claim every k in 0..@stops.size {
    @stops[k].ledger.now == @stops[0].ledger.now + k * twentieth_of_day
  }
  claim 0
    <= @present.ledger.now - (@stops[0].ledger.now + (@stops.size - 1) * twentieth_of_day)
    < twentieth_of_day
  claim if @looking_at is some(moment) { 0 <= moment <= @last_moment() }
  // The past is never rewritten. A new stop is the moon as it's passing that moment.
  claim every method {
    every stop in @stops {
      if stop.ledger.now > old @present.ledger.now {
        identical(stop, @present)
      } else {
        any was in old @stops { identical(stop, was) }
      }
    }
  }
  // Whatever is done while the viewer looks back, the moon and its past stay as they are.
  claim every method {
    if old @looking_at is not none and @looking_at is not none {
      identical(@present, old @present) and identical(@stops, old @stops)
    }
  }
  // Each bond has one limit, at every stop and however often the viewer goes on from one.
  claim every stop in @stops { stop.sheet.has_limits_of(@present.sheet) }
  claim every method { @present.sheet.has_limits_of(old @present.sheet) }
  // Unless time goes back, the trace can only be cleared, and each bond that's lost was snapped
  // while it was past its limit.
  claim every method {
    @present.ledger.now < old @present.ledger.now
      or identical(@trace, old @trace)
      or @trace.is_empty()
  }
  claim every method {
    every bond: BondId {
      if @present.ledger.now >= old @present.ledger.now
          and @present.sheet.has_lost(bond, old @present.sheet) {
        sheet.was_overstretched(bond, old @present.sheet)
      }
    }
  }

pub fn Timeline.new(take moon: Moon) -> Timeline {
  require moon.ledger.now >= 0 and moon.ledger.now % steps_per_stop == 0

  Timeline { stops: [moon.duplicate()], present: moon }
}

// The number of the moment that's now. If that falls on a stop, it stands in for the stop.
pub fn Timeline.last_moment(self) -> Int {
  if @present.ledger.now % steps_per_stop == 0 { @stops.size - 1 } else { @stops.size }
}

pub fn Timeline.shown(self) -> read Moon {
  spec now = @present.ledger.now

  // It's the stop that the viewer chose, unless that's now.
  claim if @looking_at is some(k) and k < @stops.size and @stops[k].ledger.now < now {
    identical(result, @stops[k])
  } else {
    identical(result, @present)
  }

  if @looking_at is some(moment) and moment < @last_moment() { @stops[moment] } else { @present }
}

// These three do nothing while the viewer looks back.
pub fn Timeline.set(edit self, strength: Percent, meteor_aim: Vec2?) {
  if @looking_at is not none { return }
  @present.strength = strength
  @present.meteor_aim = meteor_aim
}

pub fn Timeline.touch(edit self, touch: Touch) {
  if @looking_at is none { @present.touch(touch) }
}

pub fn Timeline.step(edit self) {
  claim @present.ledger.now == old @present.ledger.now + if @looking_at is none { 1 } else { 0 }

  // A stop is only forgotten once it's ten days old.
  claim every was in old @stops {
    @present.ledger.now - was.ledger.now >= promised.ten_days
      or was.ledger.now >= @stops[0].ledger.now
  }

  if @looking_at is not none { return }
  @present.step()
  if @present.ledger.now % steps_per_stop != 0 { return }

  if @stops.size == most_stops { _ = @stops.remove(0) }
  @stops.push(@present.duplicate())
}

// Lets go of any scratch, and stops the moon.
pub fn Timeline.rewind(edit self) {
  claim @looking_at is not none and identical(@shown(), @present)

  @touch(:let_go)
  @looking_at = @last_moment()
}

pub fn Timeline.look_at(edit self, moment: Int) {
  claim if old @looking_at is not none and 0 <= moment < @stops.size { @looking_at == moment }

  if @looking_at is not none and 0 <= moment <= @last_moment() { @looking_at = moment }
}

pub fn Timeline.return_to_now(edit self) {
  claim identical(self, Timeline { ..old self, looking_at: none })

  @looking_at = none
}

// Makes the shown moment now, and drops the later ones. Nobody holds a scratch that was in hand
// then.
pub fn Timeline.go_on(edit self) {
  spec then = (old self).shown()

  // The ice, the bonds and the water are those that were shown, and no earlier stop is lost.
  claim identical(@present.sheet, then.sheet) and identical(@present.ledger, then.ledger)
  claim @looking_at is none and @stops[0].ledger.now == old @stops[0].ledger.now

  // Going on from now drops nothing.
  claim if then.ledger.now == old @present.ledger.now {
    identical(self, Timeline { ..old self, looking_at: none })
  }

  if @looking_at is some(moment) and moment < @last_moment() {
    @trace = dots_added_since(@stops[moment].ledger.now, @present)
    @present = @stops[moment].duplicate()
    @present.touch(:let_go)
    @stops.truncate(moment + 1)
  }

  @looking_at = none
}

pub fn Timeline.clear_trace(edit self) { @trace = [] }
