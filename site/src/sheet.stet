// The sheet of ice: specks that are held together by springy bonds. A broken bond carries nothing,
// so its load passes to its neighbors, and that's what gathers the strain at the tip of a crack.
//
// Other modules can only change a Sheet by these methods. Each claims what it does to the bonds,
// and `snap` is the only one that breaks any.
import shading { Vec2, mix, random, vec2 }
import ./lattice { BondId, Link }
import ./rounding
import ./tide { Pull }

// Each bond can be stretched by a share of its length that's somewhere between these two.
const least_limit: F32 = 0.028
const greatest_limit: F32 = 0.034

// A stiffer sheet passes its load on sooner, but a much stiffer one would shake itself apart.
const stiffness: F32 = 0.16
const speed_kept: F32 = 0.965

// A wedge stretches a bond by this share of its length, however it was being pressed before. A
// much harder blow would take the next bonds past their limits too.
const wedge_stretch: F32 = 0.04

// `grip` is how hard the bond tugs for each unit that its ends have parted.
data Bond { link: Link, limit: F32, grip: F32 }

fn Bond.new(id: BondId) -> Bond {
  link = lattice.link_of(id)
  limit = mix(least_limit, greatest_limit, random(-1 - id))
  Bond { link, limit, grip: stiffness / link.span.length() }
}

// `shifts` says how far each speck is from where the tide alone would put it. The bonds never
// change and are most of a sheet's size, so its duplicates share them.
pub unique type Sheet {
  shifts: List<Vec2>,
  velocities: List<Vec2>,
  bonds: Frozen<List<Bond>>,
  is_whole: List<Bool>,
  pull: Pull,
}
  where shifts.size == lattice.speck_count
    and velocities.size == lattice.speck_count
    and bonds.size == lattice.bond_count
    and is_whole.size == lattice.bond_count
  // No method changes a limit or breaks a bond that's within its own, even one that's added later.
  claim every method { @has_limits_of(old self) }
  claim every method {
    every bond: BondId {
      if @has_lost(bond, old self) { (old self).is_past_limit(bond) }
    }
  }

pub spec fn Sheet.holds(self, bond: BondId) -> Bool { @is_whole[bond] }

// Whether a bond that was whole before is broken now.
pub spec fn Sheet.has_lost(self, bond: BondId, before: Sheet) -> Bool {
  before.is_whole[bond] and not @is_whole[bond]
}

pub spec fn Sheet.has_limits_of(self, other: Sheet) -> Bool { identical(@bonds, other.bonds) }

// Whether the call that's being judged has snapped a bond that was past the limit it had at first.
pub spec fn was_overstretched(bond: BondId, at_first: Sheet) -> Bool {
  any Sheet.snap(then, snapped) returned true {
    snapped == bond and then.stretch(bond) > at_first.bonds[bond].limit
  }
}

export fn Sheet.new() -> Sheet {
  claim every is_whole in result.is_whole { is_whole }

  Sheet {
    shifts: List.filled(lattice.speck_count, Vec2.zero()),
    velocities: List.filled(lattice.speck_count, Vec2.zero()),
    bonds: Frozen.of(List.filled_by(lattice.bond_count, id => Bond(id))),
    is_whole: List.filled(lattice.bond_count, true),
    pull: Pull { axis: vec2(1, 0), strain: 0 },
  }
}

export fn Sheet.duplicate(self) -> Sheet {
  claim identical(result, self)

  Sheet {
    shifts: @shifts,
    velocities: @velocities,
    bonds: @bonds,
    is_whole: @is_whole,
    pull: @pull,
  }
}

// How far a bond's second end has moved, as seen from its first.
export fn Sheet.parting(self, bond: BondId) -> Vec2 {
  link = @bonds[bond].link
  @shifts[link.to] - @shifts[link.from] + @pull.on(link.span)
}

spec fn length_of(x: F64, y: F64) -> F64 { (x * x + y * y).sqrt() }

// A bond is only stretched by making it longer, and not by turning or pressing it. The result is a
// share of its length at rest.
pub fn stretch_of(span: Vec2, parting: Vec2) -> F32 {
  spec rest = length_of(F64(span.x), F64(span.y))
  spec now = length_of(F64(span.x) + F64(parting.x), F64(span.y) + F64(parting.y))
  spec is_bond_sized = span.x.abs() <= 2.4 and span.y.abs() <= 2.4 and rest >= 0.3
  spec is_in_range = is_bond_sized and parting.x.abs() <= 1 and parting.y.abs() <= 1

  // It's how much longer the bond is than at rest, to within a 250th of any bond's limit.
  claim if is_in_range { (F64(result) - max(now / rest - 1, 0)).abs() <= 1e-4 }

  stretched = span + parting
  proof if is_in_range {
    (x, y) = (F64(span.x) + F64(parting.x), F64(span.y) + F64(parting.y))
    rounding.length_stays_near(stretched.x, stretched.y, x, y)
    rounding.share_stays_near(stretched.length(), span.length(), now, rest)
  }

  max(stretched.length() / span.length() - 1, 0)
}

export fn Sheet.stretch(self, bond: BondId) -> F32 {
  stretch_of(@bonds[bond].link.span, @parting(bond))
}

export fn Sheet.is_past_limit(self, bond: BondId) -> Bool { @stretch(bond) > @bonds[bond].limit }

// Each bond's stretch as a share of its limit. It's negative for a broken bond.
export fn Sheet.loads(self) -> List<F32> {
  List.filled_by(lattice.bond_count, bond => {
    load = @stretch(bond) / @bonds[bond].limit
    if @is_whole[bond] { load } else { min(-load, -0.001) }
  })
}

// Moves the specks on by one step under this pull.
export fn Sheet.flex(edit self, pull: Pull) {
  claim @is_whole == old @is_whole and identical(@bonds, old @bonds)

  @pull = pull
  for id, bond in @bonds {
    if not @is_whole[id] { continue }
    tug = @parting(id) * bond.grip
    @velocities[bond.link.from] += tug
    @velocities[bond.link.to] -= tug
  }

  for speck in 0..lattice.speck_count {
    @velocities[speck] *= speed_kept
    @shifts[speck] += @velocities[speck]
  }
}

// Knocks a bond's two specks apart. That only stretches it, so even a nick has to go by `snap`.
export fn Sheet.wedge(edit self, bond: BondId) {
  claim @is_whole == old @is_whole and identical(@bonds, old @bonds)

  link = @bonds[bond].link
  blow = (link.span * wedge_stretch - @parting(bond)) / 2
  @shifts[link.from] -= blow
  @shifts[link.to] += blow
}

// Breaks a bond if it's stretched past its own limit, and returns whether it did.
export fn Sheet.snap(edit self, bond: BondId) -> Bool {
  spec before = old self

  claim result == (before.is_whole[bond] and before.stretch(bond) > before.bonds[bond].limit)
  claim @is_whole[bond] == (before.is_whole[bond] and not result)
  claim every other: BondId { other == bond or @is_whole[other] == before.is_whole[other] }
  claim identical(@bonds, before.bonds)

  if not @is_whole[bond] or not @is_past_limit(bond) { return false }
  @is_whole[bond] = false
  true
}

export fn Sheet.mend(edit self, bond: BondId) {
  claim every other: BondId {
    @is_whole[other] == (other == bond or (old @is_whole)[other])
  }

  claim identical(@bonds, old @bonds)

  @is_whole[bond] = true
}

// Whether any of the bonds that `bond_ahead` could find from here is past its limit.
export fn Sheet.may_give_near(self, at: Vec2) -> Bool {
  lattice.bonds_near(at).any(bond => @is_whole[bond] and @is_past_limit(bond))
}

pub data Obstacle { bond: BondId, distance: F32 }

// The first whole bond on a line from `at`. It's none if there isn't one nearby.
export fn Sheet.bond_ahead(self, at: Vec2, heading: Vec2) -> Obstacle? {
  lattice.bonds_near(at)
    .filter(bond => @is_whole[bond])
    .filter_map(bond => Obstacle {
      bond,
      distance: try @bonds[bond].link.distance_from(at, heading),
    })
    .min_by(obstacle => obstacle.distance)
}
