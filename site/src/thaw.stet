// A stroke of warmth from the viewer's pointer, which melts the ridges under it.
import shading { smoothstep }
import ./seam { Seam }

pub const reach: F32 = 5
const steps_to_cool = 200

pub data Thaw { stroke: Seam, age: u16 = 0 }

pub fn Thaw.melts(self, seam: Seam) -> Bool { @stroke.way_to(seam.middle()).length() < reach }

pub fn Thaw.warmth(self) -> F32 { smoothstep(steps_to_cool, 0, F32(@age)) }
