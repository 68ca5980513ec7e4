import shading { vec2 }

test "a place is measured from the side of a seam, or from its nearer end" {
  seam = Seam { from: vec2(179, 10), to: vec2(181, 10) }
  expect seam.way_to(vec2(0, 12)) == vec2(0, 2)
  expect seam.way_to(vec2(4, 10)) == vec2(3, 0)
}

test "two seams split a corner down the middle" {
  seam = Seam { from: vec2(10, 10), to: vec2(10, 11), approach: vec2(1, 0), along: 3 }
  expect seam.is_behind(vec2(9.5, 10.4)) and not seam.is_behind(vec2(9.5, 10.6))
}

test "a reversed seam leaves what's behind its new start to the seam there" {
  seam = Seam { from: vec2(10, 10), to: vec2(10, 11) }.reversed()
  expect seam.is_behind(vec2(10, 11.5)) and not seam.is_behind(vec2(10, 9.5))
}

test "a path's first seam has nothing before it, and keeps its round end" {
  expect not Seam { from: vec2(10, 10), to: vec2(10, 11) }.is_behind(vec2(10, 9.5))
}
