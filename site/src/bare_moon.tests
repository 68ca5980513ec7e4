// Helpers for the tests that work on a moon with no scars, and without the page.
import shading { Vec2, vec2 }
import ./moon { Moon }
import ./paths { places_along }
import ./tide

pub const middle = vec2(90, 50)

pub fn run_until(edit moon: Moon, day: F64) {
  while F64(moon.ledger.now) < day * tide.steps_per_day { moon.step() }
}

pub fn tideless() -> Moon {
  var moon = Moon(1)
  moon.strength = 0
  moon
}

// Drags along a path at an even speed, in this many steps, and lifts.
pub fn drag(edit moon: Moon, path: [Vec2], steps: Int) {
  places = places_along(path, 1)
  moon.touch(:start_scratch(places[0], places[1]))
  var next = 2
  for step in 1..=steps {
    while next < places.size * step / steps {
      moon.touch(:scratch_on(places[next - 1], places[next]))
      next += 1
    }

    moon.step()
  }

  moon.touch(:let_go)
}

// The window shows nearly all of the shell.
pub fn in_window(x: u8, y: u8) -> Vec2 { vec2(F32(x), F32(y)) / 255 * vec2(170, 88) + vec2(5, 6) }

// After a move, `steps` pass. A turn of the camera gives the same ice new coordinates.
pub data Move { x: u8, y: u8, steps: u8, has_turned: Bool }
