// Which ridge the viewer is pointing at, and how old it is there.
import shading { Vec2 }
import ./ledger { Ledger }
import ./piece { piece_of }
import ./promised
import ./seam { RidgeId }
import ./tide

// This is measured from a ridge's middle line. No ridge is so broad that it covers more.
const reach: F32 = 2

// `tenths` is its age at the place nearest the pointer, in whole tenths of a day.
pub data LitRidge { id: RidgeId, tenths: Int }

// The ridge that's on top at a place, or else the nearest one that's within reach.
pub fn ridge_at(ledger: Ledger, place: Vec2) -> LitRidge? {
  spec specks = ledger.ridges

  // Something lights just when a speck that hasn't worn away is within 2 specks.
  claim (result is none) == every k in 0..specks.size { not is_in_reach(ledger, k, place) }

  // The age is that of the lit ridge's nearest speck, rounded down to a tenth of a day.
  claim if result is some(lit) {
    any k in 0..specks.size {
      is_in_reach(ledger, k, place)
        and specks[k].seam.ridge == lit.id
        and is_in_tenths(ledger.now - specks[k].frozen_at, lit.tenths)
        and every other in 0..specks.size {
          if specks[other].seam.ridge == lit.id { not is_nearer(ledger, other, k, place) }
        }
    }
  }

  // A ridge that's hidden under another is never lit in its place.
  claim every k in 0..specks.size {
    if is_on_top(ledger, k, place) { result?.id == specks[k].seam.ridge }
  }

  // With none under the pointer, no ridge is nearer than the one that's lit.
  claim if result is some(lit) and every k in 0..specks.size { not is_under(ledger, k, place) } {
    any k in 0..specks.size {
      is_in_reach(ledger, k, place)
        and specks[k].seam.ridge == lit.id
        and every other in 0..specks.size { not is_nearer(ledger, other, k, place) }
    }
  }

  speck = ledger.ridges[try nearest_speck(ledger, place, ridge_on_top(ledger, place))]
  LitRidge {
    id: speck.seam.ridge,
    tenths: (ledger.now - speck.frozen_at) * 10 / tide.steps_per_day,
  }
}

fn ridge_on_top(ledger: Ledger, place: Vec2) -> RidgeId? {
  spec specks = ledger.ridges
  claim if result is some(id) {
    any k in 0..specks.size { is_on_top(ledger, k, place) and specks[k].seam.ridge == id }
  } else {
    every k in 0..specks.size { not is_under(ledger, k, place) }
  }

  for k in reverse 0..ledger.ridges.size {
    if distance_to(ledger, k, place) is not none and piece_of(ledger, k).covers(place) {
      return ledger.ridges[k].seam.ridge
    }
  }

  none
}

// It's of any ridge, unless one is given. The younger wins a tie.
fn nearest_speck(ledger: Ledger, place: Vec2, ridge: RidgeId?) -> Int? {
  claim is_nearest(result, ledger, place, ridge, ledger.ridges.size)

  var nearest: Int? = none, least = reach
  for k, speck in ledger.ridges {
    invariant is_nearest(nearest, ledger, place, ridge, k)
    invariant least
      == if nearest is some(best) { ledger.ridges[best].seam.way_to(place).length() } else { reach }

    if ridge is some(id) and speck.seam.ridge != id { continue }
    distance = distance_to(ledger, k, place) else continue
    if distance <= least { (nearest, least) = (k, distance) }
  }

  nearest
}

// It's none if the speck is out of reach, or has worn away.
fn distance_to(ledger: Ledger, k: Int, place: Vec2) -> F32? {
  distance = ledger.ridges[k].seam.way_to(place).length()
  if distance <= reach and ledger.height(k) > 0 { distance } else { none }
}

spec fn is_in_tenths(steps: Int, tenths: Int) -> Bool {
  0 <= tenths * promised.tenth_of_day <= steps < (tenths + 1) * promised.tenth_of_day
}

spec fn is_in_reach(ledger: Ledger, k: Int, place: Vec2) -> Bool {
  ledger.height(k) > 0 and ledger.ridges[k].seam.way_to(place).length() <= promised.pointing_reach
}

spec fn is_under(ledger: Ledger, k: Int, place: Vec2) -> Bool {
  is_in_reach(ledger, k, place) and piece_of(ledger, k).covers(place)
}

spec fn is_nearer(ledger: Ledger, k: Int, than: Int, place: Vec2) -> Bool {
  ledger.height(k) > 0
    and ledger.ridges[k].seam.way_to(place).length()
      < ledger.ridges[than].seam.way_to(place).length()
}

spec fn is_on_top(ledger: Ledger, k: Int, place: Vec2) -> Bool {
  is_under(ledger, k, place)
    and every later in k + 1..ledger.ridges.size { not is_under(ledger, later, place) }
}

// Whether `found` is the right answer among the first `count` specks.
spec fn is_nearest(found: Int?, ledger: Ledger, place: Vec2, ridge: RidgeId?, count: Int) -> Bool {
  if found is some(k) {
    0 <= k < count
      and is_in_reach(ledger, k, place)
      and is_of(ledger, k, ridge)
      and every other in 0..count {
        not (is_of(ledger, other, ridge) and is_nearer(ledger, other, k, place))
      }
  } else {
    every k in 0..count {
      not (is_of(ledger, k, ridge) and is_in_reach(ledger, k, place))
    }
  }
}

spec fn is_of(ledger: Ledger, k: Int, ridge: RidgeId?) -> Bool {
  ridge is none or ridge == ledger.ridges[k].seam.ridge
}
