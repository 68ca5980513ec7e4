// The window's size, by which its pixels become the camera's spots.
import shading { Vec2, vec2 }
import extra/gestures { Motion }

pub data WindowSize { width: F64, height: F64 }

// The canvas fills the window, so each of its events gives the size.
pub fn WindowSize.of(event: PointerEvent) -> WindowSize {
  WindowSize { width: event.width, height: event.height }
}

// A key's event has no size. Spots are in window heights, so a window of the right shape will do.
// Another height would round them differently, and a crack's course turns on the last bit.
pub fn WindowSize.with_aspect(aspect: F32) -> WindowSize {
  WindowSize { width: F64(aspect) * 1000, height: 1000 }
}

pub fn WindowSize.aspect(self) -> F32 { F32(@width) / F32(max(@height, 1)) }

fn WindowSize.spot_at(self, x: F64, y: F64) -> Vec2 {
  vec2(F32(x - @width / 2), F32(y)) / F32(max(@height, 1))
}

// The spots that a motion went from and to.
pub fn WindowSize.ends_of(self, motion: Motion) -> (Vec2, Vec2) {
  (@spot_at(motion.x - motion.dx, motion.y - motion.dy), @spot_at(motion.x, motion.y))
}

pub fn spot_of(event: PointerEvent) -> Vec2 { WindowSize.of(event).spot_at(event.x, event.y) }
