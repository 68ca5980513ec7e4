// A short piece of a crack's path, from one broken bond to the next. It's open at first, and later
// holds one speck of ridge.
import shading { Vec2, noise, vec2 }
import ./lattice

// A ridge is all that one nick, scratch or meteor has left, or one old scar.
pub type RidgeId = i32

// `approach` is the direction of the piece before this one, and `along` is the length of the path
// up to `from`. The ridge reaches `breadth` to each side, and `rust` runs from 0.0 to 1.0.
pub data Seam {
  from: Vec2,
  to: Vec2,
  approach: Vec2 = Vec2.zero(),
  along: F32 = 0,
  breadth: F32 = 0.7,
  rust: F32 = 1,
  ridge: RidgeId = 0,
}

pub fn Seam.middle(self) -> Vec2 { @from.mix(@to, 0.5) }

pub fn Seam.length(self) -> F32 { (@to - @from).length() }

// The same seam, as part of the path that leads the other way from where this one's began. It comes
// before that path's start, so its `along` is negative.
pub fn Seam.reversed(self) -> Seam {
  Seam { ..self, from: @to, to: @from, approach: Vec2.zero(), along: -(@along + @length()) }
}

// Smooth noise around the seam. It's laid out from the seam's own place, so it doesn't jump where
// the shell wraps around.
pub fn Seam.lumps(self, at: Vec2, fineness: F32) -> F32 {
  noise((@from + lattice.way(@from, at)).rotate(vec2(0.8, 0.6) * fineness))
}

// The way to a place from the nearest point of the seam. It's worked out from the middle, since a
// thaw's stroke may be nearly as long as the shell.
pub fn Seam.way_to(self, at: Vec2) -> Vec2 {
  (offset, span) = (lattice.way(@middle(), at), @to - @from)
  offset - span * (offset.dot(span) / max(span.length_squared(), 1e-9)).clamp(-0.5, 0.5)
}

// Whether a place is left to the seam before this one. If both drew it, a ridge would look like a
// string of beads.
pub fn Seam.is_behind(self, at: Vec2) -> Bool {
  @along != 0 and lattice.way(@from, at).dot(@approach + (@to - @from).normalize_or_zero()) < -0.02
}
