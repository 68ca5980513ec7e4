// Which ridge the viewer is pointing at, and how old it is there.
import shading { Vec2 }
import ./ledger { Ledger }
import ./ridges
import ./seam { RidgeId }
import ./tide

// This is measured from a ridge's middle line. No ridge is so broad that it covers more.
const reach: F32 = 2

// `tenths` is its age at the place nearest the pointer, in whole tenths of a day.
pub data LitRidge { id: RidgeId, tenths: Int }

// The ridge that's on top at a place, or else the nearest one that's within reach.
pub fn ridge_at(ledger: Ledger, place: Vec2) -> LitRidge? {
  // The youngest comes first, so it wins a tie.
  var near = List<Int>()
  for k in reverse 0..ledger.ridges.size {
    if ledger.height(k) > 0 and distance_to(ledger, k, place) <= reach { near.push(k) }
  }

  if near.first_where(k => ridges.piece_of(ledger, k).covers(place)) is some(top) {
    near.retain(k => ledger.ridges[k].seam.ridge == ledger.ridges[top].seam.ridge)
  }

  speck = ledger.ridges[try near.min_by(k => distance_to(ledger, k, place))]
  LitRidge {
    id: speck.seam.ridge,
    tenths: (ledger.now - speck.frozen_at) * 10 / tide.steps_per_day,
  }
}

fn distance_to(ledger: Ledger, k: Int, place: Vec2) -> F32 {
  ledger.ridges[k].seam.way_to(place).length()
}

pub fn LitRidge.age_words(self) -> Text {
  "This ridge froze here {@tenths / 10}.{@tenths % 10} days ago."
}
