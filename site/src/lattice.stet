// Where the specks of the sheet lie, and which of them are bonded. Specks are about 1.0 apart. The
// sheet is a shell and has no edges, so whatever leaves by one side comes back at the other.
import shading { Vec2, floor, random, round, vec2 }

pub const columns = 180
pub const rows = 100
pub const size = vec2(columns, rows)

// Each speck has a bond to its right, one below it, and one across the square between those two.
const bonds_per_speck = 3
pub const speck_count = columns * rows
pub const bond_count = speck_count * bonds_per_speck

pub type SpeckId = Int where 0 <= it < speck_count
pub type BondId = Int where 0 <= it < bond_count

// The two ends of a bond. `span` leads from one to the other while the ice is at rest.
pub data Link { from: SpeckId, to: SpeckId, span: Vec2 }

// The shortest way from one place to another, which may be around the back of the shell.
pub fn way(from: Vec2, to: Vec2) -> Vec2 {
  straight = to - from
  straight - (straight / size).map(round) * size
}

pub fn speck_at(column: Int, row: Int) -> SpeckId {
  row.floor_mod(rows) * columns + column.floor_mod(columns)
}

// Each speck lies a little way off its point of a grid, whose rows are staggered like bricks.
pub fn home(speck: SpeckId) -> Vec2 {
  jitter = vec2(random(speck * 2), random(speck * 2 + 1)) - 0.5
  (column, row) = (speck % columns, speck / columns)
  vec2(F32(column) + F32(row % 2) * 0.5 - 0.25, F32(row)) + jitter * vec2(0.56, 0.7)
}

fn link(from: SpeckId, to: SpeckId) -> Link { Link { from, to, span: way(home(from), home(to)) } }

pub fn link_of(bond: BondId) -> Link {
  speck = bond / bonds_per_speck
  (column, row) = (speck % columns, speck / columns)
  (right, below) = (speck_at(column + 1, row), speck_at(column, row + 1))
  match bond % bonds_per_speck {
    0 => link(speck, right)
    1 => link(speck, below)
    else => shorter(link(speck, speck_at(column + 1, row + 1)), link(below, right))
  }
}

fn shorter(a: Link, b: Link) -> Link {
  if a.span.length_squared() <= b.span.length_squared() { a } else { b }
}

pub fn bonds_of(speck: SpeckId) -> [BondId; bonds_per_speck] {
  first = speck * bonds_per_speck
  [first, first + 1, first + 2]
}

// Every bond that passes within 1.0 of a place, and some that are farther off.
pub fn bonds_near(at: Vec2) -> List<BondId> {
  column = floor(at.x).to_int_clamped(-1_000_000, 1_000_000)
  row = floor(at.y).to_int_clamped(-1_000_000, 1_000_000)
  var bonds = List<BondId>()
  for down in -2..=2 {
    for across in -2..=2 {
      bonds.extend(bonds_of(speck_at(column + across, row + down)))
    }
  }

  bonds
}

// How far it is from `at` to this bond along a heading, or none if that line misses it.
pub fn Link.distance_from(self, at: Vec2, heading: Vec2) -> F32? {
  slant = heading.cross(@span)
  if slant == 0 { return none }

  offset = way(at, home(@from))
  (distance, along_bond) = (offset.cross(@span) / slant, offset.cross(heading) / slant)
  if distance >= 0 and 0 <= along_bond <= 1 { distance } else { none }
}
