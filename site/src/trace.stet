// The trace: a dotted line along the ridges and open cracks that some dropped days had added.
import shading { Vec2 }
import ./moon { Moon }
import ./seam { Seam }

const spacing: F32 = 0.9

// The dots for all that has frozen since a step, or has opened since and is still open.
pub fn dots_added_since(step: Int, moon: Moon) -> List<Vec2> {
  frozen = moon.ledger.ridges.filter(speck => speck.frozen_at > step)
  opened =
    moon.open_ends().flat_map(end => end.openings.filter(opening => opening.opened_at > step))
  frozen.flat_map(speck => dots_on(speck.seam)) + opened.flat_map(opening => dots_on(opening.seam))
}

// They're spaced along the crack's whole path, since most seams are shorter than the spacing.
fn dots_on(seam: Seam) -> List<Vec2> {
  var dots = List<Vec2>(), distance = (seam.along / spacing).ceil() * spacing - seam.along
  while distance < seam.length() {
    dots.push(seam.from + (seam.to - seam.from).normalize_or_zero() * distance)
    distance += spacing
  }

  dots
}
