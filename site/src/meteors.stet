// Meteors, which nick the ice when few cracks are left, so that there's always something to watch.
import random { Rng }
import shading { Vec2, vec2 }
import ./tide

pub const steps_to_fall = 40

// The frost that a meteor throws out lies for this many steps.
pub const steps_to_fade = 4 * tide.steps_per_day

// Meteors land in a box of this size, around the place that the viewer is looking at.
const spread = vec2(130, 52)

// None is launched while this many ends of cracks are open.
const enough_ends = 12
const chance_per_step = 0.004

// `age` counts the steps since it landed, and is negative while it falls.
pub data Meteor { at: Vec2, age: i32 }

pub type Shower { pub readonly meteors: List<Meteor> = [] }

pub fn Shower.new() -> Shower { Shower {} }

pub fn Shower.maybe_launch(edit self, aim: Vec2, open_ends: Int, edit rng: Rng) {
  if open_ends < enough_ends and rng.chance(chance_per_step) {
    (x, y) = rng.float32_pair()
    @meteors.push(Meteor { at: aim + (vec2(x, y) - 0.5) * spread, age: -steps_to_fall })
  }
}

// Returns the places where meteors have just landed.
pub fn Shower.step(edit self) -> List<Vec2> {
  for edit meteor in @meteors { meteor.age += 1 }
  @meteors.retain(meteor => meteor.age < steps_to_fade)
  @meteors.filter(meteor => meteor.age == 0).map(meteor => meteor.at)
}
