import shading { vec2 }
import ./first_day
import ./lattice
import ./moon { skip }
import ./sheet { broken_bonds }

fn reading_at(hour: F32, open: Int = 0, running: Int = 0) -> Reading {
  Reading {
    day: 1,
    tide: Tide { hour, bearing: 0, strength: 60 },
    open,
    running,
    ice: 0,
    reserve: 0,
  }
}

test "the tide is named for the time of day" {
  hours: List<F32> = [0.02, 0.25, 0.5, 0.75, 0.98]
  names = hours.map(hour => "{reading_at(hour).tide_words()}")
  expect names == ["Slack tide", "Rising tide", "High tide", "Easing tide", "Slack tide"]
}

expect reading_at(0).crack_words() == "No open cracks"
expect reading_at(0, open: 3).crack_words() == "3 cracks at rest"
expect reading_at(0, open: 3, running: 1).crack_words() == "1 crack running"

expect Reading(history.old_moon()).crack_words() == "{first_day.cracks} cracks running"

test "a crack is running while either one of its tips moves" {
  var moon = Moon(1)
  moon.touch(:start_scratch(vec2(90, 50), vec2(90, 80)))

  // The hand holds the head still while the tide takes the tail.
  for _ in 0..60 { moon.step() }
  (head, tail) = (moon.cracks[0].head.tip, moon.cracks[0].tail.tip)
  expect Reading(moon).crack_words() == "1 crack at rest"
  while (moon.cracks[0].tail.tip - tail).length() < 3 { moon.step() }
  expect moon.cracks[0].head.tip == head and Reading(moon).crack_words() == "1 crack running"

  // Then the tide goes, and the hand moves on.
  moon.strength = 0
  for _ in 0..100 { moon.step() }
  expect Reading(moon).crack_words() == "1 crack at rest"
  moon.touch(:scratch_on(head, head + vec2(5, 0)))
  moon.step()
  expect Reading(moon).crack_words() == "1 crack running"
}

// Each cut has a strip of the shell to itself, so the sheet alone tells how many are open.
fn broken_strips(moon: Moon) -> Int {
  strips = broken_bonds(moon.sheet).map(bond => lattice.link_of(bond).from % lattice.columns / 45)
  Set.of(strips).size
}

data Cut { is_nick: Bool, length: u8, wait: u8 }

test "each nick or scratch counts once, from when it's cut until its last bond has mended" (
  cuts: [Cut; 3],
) {
  set_time_limit(5m)
  var moon = Moon(1)
  moon.strength = 0
  for strip, cut in cuts {
    at = vec2(F32(strip) * 45 + 22, 30)
    if cut.is_nick {
      moon.touch(:nick(at))
    } else {
      moon.touch(:start_scratch(at, at + vec2(0, 3 + F32(cut.length % 12))))
      moon.touch(:let_go)
    }

    for _ in 0..5 { moon.step() }
    expect Reading(moon).running == 1

    for _ in 0..35 { moon.step() }
    skip(edit moon, 30 + Int(cut.wait) * 10)
    expect Reading(moon).running == 0
    for _ in 0..15 {
      for _ in 0..3 { moon.step() }
      expect Reading(moon).open == broken_strips(moon)
    }
  }
}
