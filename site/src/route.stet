// The part of the pointer's path that a scratch has yet to cut.
import shading { Vec2 }
import ./lattice

// The tip heads for `goal`, and then for each of the `later` places in turn.
pub type Route {
  pub readonly goal: Vec2,
  pub readonly is_held: Bool = true,
  later: List<Vec2> = [],
}

pub fn Route.new(goal: Vec2) -> Route { Route { goal } }

// Adds a move of the pointer, unless it has been lifted since this scratch began.
pub fn Route.extend(edit self, from: Vec2, to: Vec2) {
  if not @is_held { return }

  // The hand was at about `from`, though the camera may since have gone once around the shell.
  hand = @later.last() else @goal
  start = hand + lattice.way(hand, from)
  @later.extend([start, start + (to - from)])
}

pub fn Route.let_go(edit self) { @is_held = false }

// Moves the goal on past the places that the tip has reached. The last one stays.
pub fn Route.pass(edit self, tip: Vec2, within: F32) {
  while (@goal - tip).length() < within and not @later.is_empty() { @goal = @later.remove(0) }
}
