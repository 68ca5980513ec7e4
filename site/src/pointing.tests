import shading { vec2 }
import ./history
import ./reading { age_words }
import ./seam { Seam }
import ./thaw { Thaw }

fn age(edit ledger: Ledger, steps: Int) {
  for _ in 0..steps { ledger.tick() }
}

// Freezes a straight piece of a ridge, and lets a day pass.
fn lay(edit ledger: Ledger, ridge: RidgeId, from: Vec2, to: Vec2, breadth: F32 = 0.7) {
  expect ledger.freeze(Seam { from, to, breadth, ridge })
  age(edit ledger, 840)
}

expect ridge_at(Ledger(), vec2(90, 50)) is none

test "on the first day, one old scar is 18.5 days old at (94, 33) and 20.6 at (86, 68)" {
  ledger = history.old_moon().ledger
  [some(upper), some(lower), some(other)] = [vec2(94, 33), vec2(86, 68), vec2(67, 29)].map(
    place => ridge_at(ledger, place)
  ) else panic("a scar is missing")
  expect age_words(upper) == "This ridge froze here 18.5 days ago."
  expect age_words(lower) == "This ridge froze here 20.6 days ago."
  expect upper.id == lower.id and upper.id != other.id
}

test "an age is rounded down to a tenth of a day" {
  (steps, days) =
    each((0, "0.0"), (83, "0.0"), (84, "0.1"), (839, "0.9"), (840, "1.0"), (84_084, "100.1"))
  var ledger = Ledger()
  expect ledger.freeze(Seam { from: vec2(1, 1), to: vec2(2, 1) })
  age(edit ledger, steps)
  expect ridge_at(ledger, vec2(1, 1)).map(age_words) == "This ridge froze here {days} days ago."
}

test "it reaches 2 specks from a ridge's side or end, across the shell's joins too" {
  var ledger = Ledger()
  lay(edit ledger, 1, vec2(179, 1), vec2(181, 1))
  for place in [vec2(0, 2.99), vec2(0, 99.01), vec2(2.99, 1), vec2(-2.99, -99)] {
    expect ridge_at(ledger, place) == LitRidge { id: 1, tenths: 10 }
  }

  for place in [vec2(0, 3.01), vec2(0, 98.99), vec2(3.01, 1), vec2(-3.01, -99)] {
    expect ridge_at(ledger, place) is none
  }
}

test "at a crossing it's the ridge on top, though the middle of the one beneath is nearer" {
  var ledger = Ledger()
  lay(edit ledger, 2, vec2(8, 10), vec2(12, 10))
  lay(edit ledger, 1, vec2(10, 8), vec2(10, 12))
  expect ridge_at(ledger, vec2(10.4, 10)) == LitRidge { id: 1, tenths: 10 }
  expect ridge_at(ledger, vec2(11.1, 10)) == LitRidge { id: 2, tenths: 20 }
}

test "a broad ridge that's under the pointer comes before a thin one that's nearer" {
  var ledger = Ledger()
  lay(edit ledger, 1, vec2(8, 10), vec2(12, 10), breadth: 0.9)
  lay(edit ledger, 2, vec2(8, 10.9), vec2(12, 10.9), breadth: 0.1)
  expect ridge_at(ledger, vec2(10, 10.6))?.id == 1
}

test "between two ridges it's the nearer, and halfway it's the younger" {
  var ledger = Ledger()
  lay(edit ledger, 1, vec2(8, 10), vec2(12, 10))
  lay(edit ledger, 2, vec2(8, 13), vec2(12, 13))
  expect [vec2(10, 11.4), vec2(10, 11.5), vec2(10, 11.6)].map(place => ridge_at(ledger, place)?.id)
    == [1, 2, 2]
}

test "the age is the nearest speck's, though a younger speck of its ridge lies over that" {
  var ledger = Ledger()
  lay(edit ledger, 1, vec2(8, 10), vec2(10, 10))
  lay(edit ledger, 1, vec2(10, 10), vec2(12, 10))
  expect [vec2(9.8, 10), vec2(10.2, 10)].map(place => ridge_at(ledger, place)?.tenths) == [20, 10]
}

test "a speck that has worn away doesn't count, even if a thaw keeps it from sinking" {
  var ledger = Ledger()
  lay(edit ledger, 1, vec2(8, 10), vec2(12, 10))
  lay(edit ledger, 2, vec2(8, 11.5), vec2(12, 11.5))
  while ledger.reserve > 1001 {
    expect ledger.freeze(Seam { from: vec2(90, 50), to: vec2(91, 50) })
  }

  expect ridge_at(ledger, vec2(10, 10))?.id == 1

  expect ledger.freeze(Seam { from: vec2(90, 50), to: vec2(91, 50) })
  for _ in 0..2 {
    expect ridge_at(ledger, vec2(10, 10))?.id == 2 and ridge_at(ledger, vec2(10, 9)) is none
    ledger.melt(Thaw { stroke: Seam { from: vec2(90, 50), to: vec2(91, 50) } })
  }
}
