test "a spot is in window heights, from the middle of the top edge" {
  size = WindowSize { width: 1280, height: 800 }
  motion = Motion { x: 1040, y: 600, dx: 1040, dy: 400 }
  expect size.aspect() == 1.6 and size.ends_of(motion) == (vec2(-0.8, 0.25), vec2(0.5, 0.75))
}

expect WindowSize.with_aspect(0.5) == WindowSize { width: 500, height: 1000 }
expect WindowSize { width: 0, height: 0 }.aspect() == 0
