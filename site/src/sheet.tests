pub fn broken_bonds(sheet: Sheet) -> List<BondId> {
  List.filled_by(lattice.bond_count, bond => BondId(bond)).filter(bond => not sheet.is_whole[bond])
}

fn settle(edit sheet: Sheet, strain: F32) {
  for _ in 0..200 { sheet.flex(Pull { axis: vec2(0, 1), strain }) }
}

// Breaks the next bond to the right of `at`, and returns where that bond crosses the line.
fn cut_next(edit sheet: Sheet, at: Vec2) -> Vec2 {
  ahead = sheet.bond_ahead(at, vec2(1, 0)) else panic("there's no bond ahead")
  while not sheet.snap(ahead.bond) { sheet.wedge(ahead.bond) }
  at + vec2(ahead.distance, 0)
}

expect stretch_of(vec2(2, 0), vec2(0.5, 0)) == 0.25
expect stretch_of(vec2(2, 0), vec2(0, -1.5)) == 0.25
expect stretch_of(vec2(2, 0), vec2(-2, 2)) == 0
expect stretch_of(vec2(2, 0), vec2(-0.5, 0)) == 0

// A plain model of how long a bond is, from where its two specks are. It shares none of the sheet's
// arithmetic: it turns the tide's axis to lie along x, lengthens x, and turns it back.
fn measured_length(sheet: Sheet, bond: BondId) -> F32 {
  (link, axis) = (lattice.link_of(bond), sheet.pull.axis)
  tidal = (link.span.rotate(axis * vec2(1, -1)) * vec2(1 + sheet.pull.strain, 1)).rotate(axis)
  (tidal + sheet.shifts[link.to] - sheet.shifts[link.from]).length()
}

fn measured_stretch(sheet: Sheet, bond: BondId) -> F32 {
  max(measured_length(sheet, bond) / lattice.link_of(bond).span.length() - 1, 0)
}

// How far a bond is stretched past its own limit. It's negative for one that's within it.
pub fn excess_of(sheet: Sheet, bond: BondId) -> F32 {
  measured_stretch(sheet, bond) - sheet.bonds[bond].limit
}

// A sheet with a cut in it, which is still springing open.
fn cut_sheet(pull: Pull) -> Sheet {
  var sheet = Sheet(), tip = vec2(172, 99.4)
  while tip.x < 186 { tip = cut_next(edit sheet, tip) }
  for _ in 0..40 { sheet.flex(pull) }
  sheet
}

test "each bond's stretch agrees with where its specks are, whichever way the tide pulls" {
  axis = each(vec2(1, 0), vec2(0, 1), vec2(0.6, 0.8), vec2(-0.8, 0.6))
  sheet = cut_sheet(Pull { axis, strain: 0.03 })
  for bond in 0..lattice.bond_count {
    expect (sheet.stretch(bond) - measured_stretch(sheet, bond)).abs() < 1e-5
  }
}

test "the loads that are drawn tell slack, overstretched and broken bonds apart" {
  sheet = cut_sheet(Pull { axis: vec2(0, 1), strain: 0.03 })
  loads = sheet.loads()
  expect loads.any(load => load > 1) and loads.any(load => load < 0)
  for bond, load in loads {
    expect (load < 0) == not sheet.is_whole[bond]
    expect (load > 1) == (sheet.is_whole[bond] and sheet.is_past_limit(bond))
  }
}

test "every limit is from 2.8% to 3.4%, and a wedge can take any bond past it" {
  var sheet = Sheet()
  sheet.flex(Pull { axis: vec2(0.6, 0.8), strain: 0.03 })
  for bond in 0..lattice.bond_count {
    expect 0.028 <= sheet.bonds[bond].limit <= 0.034
    sheet.wedge(bond)
    expect (measured_stretch(sheet, bond) - 0.04).abs() < 1e-5 and sheet.snap(bond)
  }
}

test "of two bonds that are stretched alike, only the one that's past its own limit breaks" {
  var sheet = Sheet()
  weak = sheet.bonds.find_where(bond => bond.limit < 0.03) else panic("no bond is weak")
  strong = sheet.bonds.find_where(bond => bond.limit > 0.032) else panic("no bond is strong")
  for bond in [weak, strong] {
    sheet.pull = Pull { axis: sheet.bonds[bond].link.span.normalize_or_zero(), strain: 0.031 }
    expect (sheet.stretch(bond) - 0.031).abs() < 0.0001
    expect sheet.snap(bond) == (bond == weak)
  }
}

test "a wedge stretches a bond until it can break, and a mended bond pulls shut again" {
  var sheet = Sheet()
  expect not sheet.snap(300)
  sheet.wedge(300)
  expect sheet.snap(300)

  sheet.mend(300)
  settle(edit sheet, 0)
  expect sheet.is_whole[300] and sheet.stretch(300) < 0.002
}

test "strain gathers at the tip of a cut, and the ice beside the cut goes slack" {
  var whole = Sheet(), cut = Sheet(), tip = vec2(50, 50.4)
  while tip.x < 64 { tip = cut_next(edit cut, tip) }
  settle(edit whole, 0.02)
  settle(edit cut, 0.02)

  ahead = cut.bond_ahead(tip, vec2(1, 0)) else panic("there's no bond ahead")
  beside = lattice.speck_at(57, 52) * 3 + 1
  expect cut.stretch(ahead.bond) > 2 * whole.stretch(ahead.bond)
  expect cut.stretch(beside) < 0.5 * whole.stretch(beside)
}

test "the sheet settles under the strongest pull, and doesn't shake itself apart" {
  var sheet = Sheet()
  settle(edit sheet, tide.strongest_strain)
  expect sheet.velocities.all(velocity => velocity.length() < 0.001)
}

// All that a sheet holds, as a value that can be kept and compared. The loads stand for the limits.
pub data SheetState {
  shifts: List<Vec2>,
  velocities: List<Vec2>,
  is_whole: List<Bool>,
  pull: Pull,
  loads: List<F32>,
}

pub fn sheet_state(sheet: Sheet) -> SheetState {
  SheetState {
    shifts: sheet.shifts,
    velocities: sheet.velocities,
    is_whole: sheet.is_whole,
    pull: sheet.pull,
    loads: sheet.loads(),
  }
}
