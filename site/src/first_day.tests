// What every visit opens on, at Day 1.20. Tests count their own changes from these.
import shading { vec2 }

pub const ice = 21_220
pub const water = 5780
pub const cracks = 3

// An old scar passes here, and no other ridge is near.
pub const on_scar = vec2(94, 33)

// The ice is bare here, and none of the first cracks passes over it.
pub const clearing = vec2(70, 72)
