import shading { vec2 }

fn pull_at(step: Int, strength: Percent = 100) -> Pull { Tide(step, strength).pull() }

test "the pull is slack at each end of a day, and strongest in the middle" {
  start = each(0, 1, 5000) * steps_per_day
  expect pull_at(start).strain < 0.0001
  expect pull_at(start + 210).strain < pull_at(start + 420).strain
  expect pull_at(start + 420).strain > pull_at(start + 630).strain
}

test "a stronger tide pulls harder, and no tide doesn't pull" {
  expect 0 == pull_at(420, strength: 0).strain
  expect 0 < pull_at(420, strength: 30).strain < pull_at(420, strength: 60).strain
}

test "the pull swings through 112 degrees in the middle half of a day" {
  (early, late) = (pull_at(210).axis, pull_at(630).axis)
  expect (early.cross(late).atan2(early.dot(late)) * 180 / pi).round() == 112
}

test "in a week, the strongest pull comes to lie across where it was" {
  expect pull_at(420).axis.dot(pull_at(420 + 7 * steps_per_day).axis).abs() < 0.15
}

expect Pull { axis: vec2(1, 0), strain: 0.5 }.on(vec2(2, 3)) == vec2(1, 0)
