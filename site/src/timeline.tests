// Rewind without the page. A timeline is checked against a plain moon that's never rewound.
import shading { vec2 }
import ./first_day
import ./history
import ./lattice
import ./moon { MoonState, is_in_state, state_of }
import ./piece { pieces }
import ./seam { Seam }

const middle = vec2(90, 50)

// The step at which the page reads this day.
pub fn step_of(day: F64) -> Int {
  ((day + 20) * 840).round().to_int() else panic("that's no day")
}

fn first_moon() -> Moon {
  var moon = history.old_moon()
  moon.meteor_aim = middle
  moon
}

fn run_to(edit timeline: Timeline, day: F64) {
  while timeline.present.ledger.now < step_of(day) { timeline.step() }
}

fn look_at_day(edit timeline: Timeline, day: F64) {
  timeline.rewind()
  timeline.look_at((step_of(day) - timeline.stops[0].ledger.now) / 42)
  expect timeline.shown().ledger.now == step_of(day)
}

fn go_on_from(edit timeline: Timeline, day: F64) {
  look_at_day(edit timeline, day)
  timeline.go_on()
}

// The step of each moment that Rewind offers.
fn moments_of(edit timeline: Timeline) -> List<Int> {
  timeline.rewind()
  var steps = List<Int>()
  for moment in 0..=timeline.last_moment() {
    timeline.look_at(moment)
    steps.push(timeline.shown().ledger.now)
  }

  timeline.return_to_now()
  steps
}

fn stops_between(first: F64, last: F64) -> List<Int> {
  List.filled_by((step_of(last) - step_of(first)) / 42 + 1, k => step_of(first) + k * 42)
}

table touch_at(step: Int) -> Touch? {
  100  => :nick(vec2(60, 30))
  500  => :start_scratch(vec2(40, 70), vec2(60, 70))
  550  => :scratch_on(vec2(60, 70), vec2(80, 40))
  600  => :let_go
  1260 => :thaw(vec2(30, 50), vec2(150, 50))
  else => none
}

test "in any order, each stop is the moon as it first passed that moment" {
  set_time_limit(5m)
  var timeline = Timeline(first_moon()), plain = first_moon(), states = List<MoonState>()
  for step in 0..3 * 840 + 10 {
    if step % 42 == 0 { states.push(state_of(plain)) }
    if touch_at(step) is some(touch) {
      timeline.touch(touch)
      plain.touch(touch)
    }

    if step == 1700 {
      timeline.set(85, none)
      (plain.strength, plain.meteor_aim) = (85, none)
    }

    timeline.step()
    plain.step()
  }

  states.push(state_of(plain))
  expect moments_of(edit timeline) == stops_between(1.2, 4.2) + [plain.ledger.now]
  timeline.rewind()
  expect is_in_state(timeline.shown(), states[61])
  for k in 0..62 {
    timeline.look_at(k * 23 % 62)
    expect is_in_state(timeline.shown(), states[k * 23 % 62])
  }

  timeline.look_at(0)
  expect (timeline.shown().ledger.ice(), timeline.shown().ledger.reserve)
    == (first_day.ice, first_day.water)
}

test "as the visit begins, now is the only moment, and the first stop is a step away" {
  var timeline = Timeline(first_moon())
  expect moments_of(edit timeline) == [step_of(1.2)]
  timeline.step()
  expect moments_of(edit timeline) == [step_of(1.2), step_of(1.2) + 1]
}

test "only the last ten days are kept, and going on brings no older ones back" {
  set_time_limit(5m)
  var timeline = Timeline(first_moon())
  run_to(edit timeline, 15)
  expect moments_of(edit timeline) == stops_between(5.05, 15)
  for _ in 0..41 {
    timeline.step()
    expect moments_of(edit timeline) == stops_between(5.05, 15) + [timeline.present.ledger.now]
  }

  go_on_from(edit timeline, 8)
  timeline.set(100, none)
  run_to(edit timeline, 8.5)
  expect moments_of(edit timeline) == stops_between(5.05, 8.5)

  // No stop is from the dropped days, which had the usual tide.
  expect timeline.stops.all(stop => (stop.strength == 100) == (stop.ledger.now > step_of(8)))
}

test "Rewind lets go of a scratch, and then nothing changes the moon until it's turned off" {
  var timeline = Timeline(first_moon()), plain = first_moon()
  scratch = Touch.start_scratch(vec2(60, 35), vec2(120, 35))
  for _ in 0..100 { timeline.step() }
  timeline.touch(scratch)
  timeline.rewind()
  for moment in [3, 1, 0] {
    timeline.look_at(moment)
    timeline.set(5, none)
    timeline.touch(:nick(middle))
    timeline.touch(:thaw(vec2(30, 50), vec2(150, 50)))
    timeline.step()
  }

  timeline.return_to_now()
  for _ in 0..100 { timeline.step() }

  for _ in 0..100 { plain.step() }
  plain.touch(scratch)
  plain.touch(:let_go)
  for _ in 0..100 { plain.step() }
  expect is_in_state(timeline.shown(), state_of(plain))
}

test "a thaw is taken back, with the heights and the water, and the same meteors fall" {
  set_time_limit(10m)
  var timeline = Timeline(first_moon()), plain = first_moon()
  run_to(edit timeline, 26.2)
  for _ in 0..10 { timeline.step() }
  timeline.touch(:thaw(vec2(30, 50), vec2(150, 50)))
  expect timeline.present.ledger.reserve > 1500
  run_to(edit timeline, 27.2)

  while plain.ledger.now < step_of(26.2) { plain.step() }
  look_at_day(edit timeline, 26.2)
  expect is_in_state(timeline.shown(), state_of(plain)) and plain.ledger.reserve <= 1000

  timeline.go_on()
  var before = pieces(plain.ledger)
  for _ in 0..2 * 840 {
    timeline.step()
    plain.step()
    after = pieces(timeline.present.ledger)
    kept = after.count(piece => piece.age > 0)
    for k in 0..kept {
      expect after[k].height <= before[before.size - kept + k].height
    }

    before = after
  }

  expect is_in_state(timeline.present, state_of(plain))
}

// Drags from (60, 50) to (120, 50) in three seconds, on bare ice with no tide, and lifts.
fn dragged() -> Timeline {
  var timeline = Timeline(Moon(1))
  timeline.set(0, none)
  for step in 0..180 {
    (from, to) = (vec2(60 + F32(step) / 3, 50), vec2(60 + F32(step + 1) / 3, 50))
    timeline.touch(if step == 0 { :start_scratch(from, to) } else { :scratch_on(from, to) })
    timeline.step()
  }

  timeline.touch(:let_go)
  timeline
}

test "a scratch that was in hand ends where the pointer was then, and a new drag doesn't lead it" {
  var timeline = dragged()

  // The pointer was at (88, 50) after 84 steps.
  timeline.rewind()
  timeline.look_at(2)
  timeline.go_on()
  timeline.touch(:start_scratch(vec2(60, 70), vec2(65, 70)))
  timeline.touch(:scratch_on(vec2(65, 70), vec2(110, 70)))
  timeline.touch(:let_go)
  for _ in 0..3 * 840 { timeline.step() }
  expect timeline.present.cracks.is_empty()

  places = timeline.present.ledger.ridges.map(speck => speck.seam.to)
  expect places.all(at => (at.y - 50).abs() < 1 or (at.y - 70).abs() < 1)
  expect places.all(at => at.y > 60 or at.x < 90) and places.any(at => at.y < 60 and at.x > 86)
  expect places.any(at => at.y > 60 and at.x > 108)

  // The rest of the line is trace.
  expect timeline.trace.all(dot => (dot.y - 50).abs() < 1)
  for x in 89..120 { expect is_near_trace(timeline, vec2(F32(x), 50), 1) }
}

fn is_near_trace(timeline: Timeline, place: Vec2, within: F32) -> Bool {
  timeline.trace.any(dot => lattice.way(dot, place).length() <= within)
}

// The ridges and the open cracks that one moon has and an earlier one hadn't.
fn seams_added(later: Moon, earlier: Moon) -> List<Seam> {
  were_open = earlier.open_ends().flat_map(end => end.openings)
  ridges_added = later.ledger.ridges.filter(speck => not earlier.ledger.ridges.has(speck))
  opened = later.open_ends().flat_map(end => end.openings.filter(gap => not were_open.has(gap)))
  ridges_added.map(speck => speck.seam) + opened.map(opening => opening.seam)
}

fn expect_trace_of(timeline: Timeline, seams: [Seam]) {
  expect seams.all(seam => is_near_trace(timeline, seam.middle(), 1))
  expect timeline.trace.all(dot => seams.any(seam => seam.way_to(dot).length() < 0.01))
}

test "one nick runs another way under another tide, and the same way again under the same" {
  set_time_limit(5m)
  var timeline = Timeline(history.old_moon())
  run_to(edit timeline, 1.99)
  timeline.touch(:nick(vec2(60, 30)))
  run_to(edit timeline, 2)
  start = timeline.present.duplicate()
  run_to(edit timeline, 5)
  (first_ending, first_run) = (state_of(timeline.present), seams_added(timeline.present, start))
  expect timeline.trace.is_empty()

  go_on_from(edit timeline, 2)
  expect is_in_state(timeline.present, state_of(start))
  expect_trace_of(timeline, first_run)
  timeline.set(100, none)
  run_to(edit timeline, 5)
  second_run = seams_added(timeline.present, start)
  expect timeline.present.ledger.ridges.any(
    speck => speck.frozen_at > step_of(2) and not is_near_trace(timeline, speck.seam.to, 5.5)
  )

  // Neither looking back nor going on from now changes the trace.
  look_at_day(edit timeline, 2)
  expect timeline.shown().strength == 60
  timeline.return_to_now()
  go_on_from(edit timeline, 5)
  expect_trace_of(timeline, first_run)

  go_on_from(edit timeline, 2)
  run_to(edit timeline, 5)
  expect is_in_state(timeline.present, first_ending)
  expect_trace_of(timeline, second_run)
}

test "the trace isn't ice: a thaw leaves it and gains no water, and clearing it changes no more" {
  var timeline = dragged()
  for _ in 0..200 { timeline.step() }
  timeline.rewind()
  timeline.look_at(0)
  timeline.go_on()
  trace = copy timeline.trace
  expect trace.size > 60 and timeline.present.ledger.reserve == 9000

  timeline.touch(:thaw(vec2(60, 50), vec2(120, 50)))
  expect timeline.trace == trace and timeline.present.ledger.reserve == 9000

  before = state_of(timeline.present)
  timeline.clear_trace()
  expect timeline.trace.is_empty() and is_in_state(timeline.present, before)
}

type Act = wait(u8) | nick(u8) | scratch(u8) | thaw(u8) | set(Percent, Bool) | look(u8) | go_on(u8)

// What has been done to the moon, in order. It has no way to go back but to begin again.
type Deed = step | touch(Touch) | set(Percent, Vec2?)

fn replayed(deeds: [Deed]) -> MoonState {
  var moon = Moon(1)
  for deed in deeds {
    match deed {
      :step => moon.step()
      :touch(touch) => moon.touch(touch)
      :set(strength, aim) => (moon.strength, moon.meteor_aim) = (strength, aim)
    }
  }

  state_of(moon)
}

fn deeds_of(act: Act) -> List<Deed> {
  match act {
    :wait(steps) => List.filled(Int(steps % 5) * 21, :step)
    :nick(x) => [:touch(:nick(vec2(F32(x), 50)))]
    :scratch(x) => [:touch(:start_scratch(vec2(F32(x), 20), vec2(F32(x), 80)))]
    :thaw(x) => [:touch(:thaw(vec2(0, 25), vec2(F32(x), 25)))]
    :set(strength, has_meteors) => [:set(strength, if has_meteors { middle } else { none })]
    :look(_) | :go_on(_) => [:touch(:let_go)]
  }
}

// The deeds up to and including this many steps.
fn up_to_step(deeds: [Deed], steps: Int) -> List<Deed> {
  var kept = List<Deed>()
  while kept.count(deed => deed is :step) < steps { kept.push(deeds[kept.size]) }
  kept
}

test "after any looking and going on, the moon is what the deeds that weren't dropped would make" (
  acts: [(Act, u8); 6],
) {
  set_time_limit(10m)
  var timeline = Timeline(Moon(1)), deeds = List<Deed>()
  for (act, pause) in acts {
    for deed in deeds_of(act) + deeds_of(:wait(pause)) {
      match deed {
        :step => timeline.step()
        :touch(touch) => timeline.touch(touch)
        :set(strength, aim) => timeline.set(strength, aim)
      }

      deeds.push(deed)
    }

    if act is :look(choice) | :go_on(choice) {
      steps = deeds.count(deed => deed is :step)
      moment = Int(choice) % (steps.ceil_div(42) + 1)
      then = if moment * 42 < steps { up_to_step(deeds, moment * 42) } else { deeds }
      timeline.rewind()
      timeline.look_at(moment)
      expect is_in_state(timeline.shown(), replayed(then))
      if act is :go_on(_) {
        timeline.go_on()
        deeds = then + [:touch(:let_go)]
      } else {
        timeline.return_to_now()
      }
    }
  }

  expect is_in_state(timeline.present, replayed(deeds))
}
