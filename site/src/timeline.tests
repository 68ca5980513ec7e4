// The ticket's cases, without the page. Each is checked against a plain moon that's never rewound.
import shading { vec2 }
import ./history
import ./moon { MoonState, is_in_state, state_of }

const middle = vec2(90, 50)

// The step at which the page reads this day.
pub fn step_of(day: F64) -> Int {
  ((day + 20) * 840).round().to_int() else panic("that's no day")
}

fn first_moon() -> Moon {
  var moon = history.old_moon()
  moon.meteor_aim = middle
  moon
}

fn run_to(edit timeline: Timeline, day: F64) {
  while timeline.present.ledger.now < step_of(day) { timeline.step() }
}

// The step of each moment that Rewind offers.
fn moments_of(edit timeline: Timeline) -> List<Int> {
  timeline.rewind()
  var steps = List<Int>()
  for moment in 0..=timeline.last_moment() {
    timeline.look_at(moment)
    steps.push(timeline.shown().ledger.now)
  }

  timeline.return_to_now()
  steps
}

fn stops_between(first: F64, last: F64) -> List<Int> {
  List.filled_by((step_of(last) - step_of(first)) / 42 + 1, k => step_of(first) + k * 42)
}

table touch_at(step: Int) -> Touch? {
  100  => :nick(vec2(60, 30))
  500  => :start_scratch(vec2(40, 70), vec2(60, 70))
  550  => :scratch_on(vec2(60, 70), vec2(80, 40))
  600  => :let_go
  1260 => :thaw(vec2(30, 50), vec2(150, 50))
  else => none
}

test "in any order, each stop is the moon as it first passed that moment" {
  set_time_limit(5m)
  var timeline = Timeline(first_moon()), plain = first_moon(), states = List<MoonState>()
  for step in 0..3 * 840 + 10 {
    if step % 42 == 0 { states.push(state_of(plain)) }
    if touch_at(step) is some(touch) {
      timeline.touch(touch)
      plain.touch(touch)
    }

    if step == 1700 {
      timeline.set(85, none)
      (plain.strength, plain.meteor_aim) = (85, none)
    }

    timeline.step()
    plain.step()
  }

  states.push(state_of(plain))
  expect moments_of(edit timeline) == stops_between(1.2, 4.2) + [plain.ledger.now]
  timeline.rewind()
  expect is_in_state(timeline.shown(), states[61])
  for k in 0..62 {
    timeline.look_at(k * 23 % 62)
    expect is_in_state(timeline.shown(), states[k * 23 % 62])
  }

  timeline.look_at(0)
  expect (timeline.shown().ledger.ice(), timeline.shown().ledger.reserve) == (21_220, 5780)
}

test "as the visit begins, now is the only moment, and the first stop is a step away" {
  var timeline = Timeline(first_moon())
  expect moments_of(edit timeline) == [step_of(1.2)]
  timeline.step()
  expect moments_of(edit timeline) == [step_of(1.2), step_of(1.2) + 1]
}

test "only the last ten days are kept" {
  set_time_limit(5m)
  var timeline = Timeline(first_moon())
  run_to(edit timeline, 15)
  expect moments_of(edit timeline) == stops_between(5.05, 15)
  for _ in 0..41 {
    timeline.step()
    expect moments_of(edit timeline) == stops_between(5.05, 15) + [timeline.present.ledger.now]
  }
}

test "Rewind lets go of a scratch, and then nothing changes the moon until it's turned off" {
  var timeline = Timeline(first_moon()), plain = first_moon()
  scratch = Touch.start_scratch(vec2(60, 35), vec2(120, 35))
  for _ in 0..100 { timeline.step() }
  timeline.touch(scratch)
  timeline.rewind()
  for moment in [3, 1, 0] {
    timeline.look_at(moment)
    timeline.set(5, none)
    timeline.touch(:nick(middle))
    timeline.touch(:thaw(vec2(30, 50), vec2(150, 50)))
    timeline.step()
  }

  timeline.return_to_now()
  for _ in 0..100 { timeline.step() }

  for _ in 0..100 { plain.step() }
  plain.touch(scratch)
  plain.touch(:let_go)
  for _ in 0..100 { plain.step() }
  expect is_in_state(timeline.shown(), state_of(plain))
}
