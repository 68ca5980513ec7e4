// A short piece of a crack's path, from one broken bond to the next. It's open at first, and later
// holds one speck of ridge.
import shading { Vec2 }

// `approach` is the direction of the piece before this one, and `along` is the length of the path
// up to `from`. The ridge reaches `breadth` to each side, and `rust` runs from 0.0 to 1.0.
pub data Seam {
  from: Vec2,
  to: Vec2,
  approach: Vec2 = Vec2.zero(),
  along: F32 = 0,
  breadth: F32 = 0.7,
  rust: F32 = 1,
}
