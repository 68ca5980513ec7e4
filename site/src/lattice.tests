expect way(vec2(10, 10), vec2(13, 6)) == vec2(3, -4)
expect way(vec2(179, 1), vec2(1, 99)) == vec2(2, -2)
expect speck_at(-1, -1) == speck_count - 1

test "every speck is bonded to between four and eight near neighbors" {
  var neighbors = List.filled(speck_count, 0)
  for bond in 0..bond_count {
    found = link_of(bond)
    expect 0.3 < found.span.length() < 2.4
    neighbors[found.from] += 1
    neighbors[found.to] += 1
  }

  expect neighbors.all(count => 4 <= count <= 8)
}

test "a line meets a bond only if the bond lies across it, and ahead" {
  upright = Link { from: 0, to: columns, span: vec2(0, 1) }
  at = home(0) + vec2(-2, 0.5)
  expect upright.distance_from(at, vec2(1, 0)) is some(distance) and (distance - 2).abs() < 0.001
  expect upright.distance_from(at, vec2(-1, 0)) is none
  expect upright.distance_from(at, vec2(0, 1)) is none
  expect upright.distance_from(at + vec2(0, 0.6), vec2(1, 0)) is none
}

test "bonds_near misses no bond within reach, even where the shell wraps around" {
  at = each(vec2(40.5, 30.5), vec2(0.01, 99.99), vec2(-200.99, 307.01))
  near = bonds_near(at)
  for bond in 0..bond_count {
    found = link_of(bond)
    offset = way(home(found.from), at)
    along = (offset.dot(found.span) / found.span.length_squared()).clamp(0, 1)
    if (offset - found.span * along).length() <= 1 { expect near.has(bond) }
  }
}
