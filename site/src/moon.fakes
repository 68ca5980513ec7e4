// What tests need of a moon's private parts.
import ./crack { step_head }
import ./sheet { SheetState, sheet_state }

// All that a moon holds, as a value that can be kept and compared.
pub data MoonState {
  sheet: SheetState,
  rest: (Ledger, List<Crack>, Shower, List<Thaw>, RidgeId),
  settings: (Percent, Vec2?),
  luck: u64,
}

pub fn state_of(moon: Moon) -> MoonState {
  var rng = copy moon.rng
  MoonState {
    sheet: sheet_state(moon.sheet),
    rest: (moon.ledger, moon.cracks, moon.shower, moon.thaws, moon.next_ridge),
    settings: (moon.strength, moon.meteor_aim),
    luck: rng.next(),
  }
}

// A failing `expect` of two states would print every speck.
pub fn is_in_state(moon: Moon, state: MoonState) -> Bool { state_of(moon) == state }

// Ages the cracks without stepping the springs, which are nearly all of a step's cost.
pub fn skip(edit moon: Moon, steps: Int) {
  for _ in 0..steps { moon.ledger.tick() }
}

// The springs have no say in where a hand takes a tip, so this saves their cost.
pub fn step_scratch(edit moon: Moon) {
  step_head(edit moon.cracks[0], edit moon.sheet, edit moon.ledger)
}
