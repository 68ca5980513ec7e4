// Jupiter's tide. Once a day it swells and eases, while its direction swings through half a turn.
import math { pi, tau }
import shading { Vec2, direction, sin, sqrt }

// A day is one orbit. It takes 14 seconds at the usual speed.
pub const steps_per_day = 840

// The strongest tide lengthens the ice by this share.
pub const strongest_strain: F32 = 0.038

// The shell slips around over its ocean by this many radians a day. That's why new cracks run
// across the old ones.
const slip_per_day = 0.21

pub type Percent = Int where 0 <= it <= 100

// The ice is lengthened by the share `strain` along `axis`, which is 1.0 long.
pub data Pull { axis: Vec2, strain: F32 }

// What the pull adds to a span of ice.
pub fn Pull.on(self, span: Vec2) -> Vec2 { @axis * (@axis.dot(span) * @strain) }

// The tide at one moment. `hour` runs from 0.0 to 1.0 through the day, and `bearing` is the angle
// that the pull swings around.
pub data Tide { hour: F32, bearing: F32, strength: Percent }

pub fn Tide.new(step: Int, strength: Percent) -> Tide {
  days = F64(step) / steps_per_day
  Tide { hour: F32(days - days.floor()), bearing: F32(days * slip_per_day), strength }
}

// This is 0.0 as a day begins and ends, and 1.0 in the middle, when Jupiter is nearest.
pub fn Tide.swell(self) -> F32 { sin(@hour * pi).abs().pow(1.5) }

pub fn Tide.pull(self) -> Pull {
  // The root gives most of the viewer's range to tides that are strong enough to move a crack.
  peak = strongest_strain * sqrt(F32(@strength) / 100)

  // The moon moves fastest when it's nearest to Jupiter, and so does the direction of the pull.
  swing = (@hour - 0.5) * pi - sin(@hour * tau) * 0.14
  Pull { axis: direction(@bearing + swing), strain: peak * @swell() }
}
