// A crack grows both ways from where it began. Each of its two ends has a tip, which breaks the
// bonds that it meets, and a trail of openings, which freeze.
import random { Rng }
import shading { Vec2, direction, mix, noise, smoothstep }
import ./lattice { BondId }
import ./ledger { Ledger }
import ./promised
import ./route { Route }
import ./seam { RidgeId, Seam }
import ./sheet { Obstacle, Sheet, was_overstretched }
import ./tide { Tide }

// The tide works this many openings behind a tip too hard for them to freeze.
const worked_openings = 34

// An opening lasts for at least this many steps.
const steps_to_freeze = 70

// An end closes an opening this often, or at every step while it's far behind its tip.
const steps_between_freezes = 3

// A ridge narrows over this distance from each end of its crack.
const taper_length: F32 = 5

// A scratch's tail is cut this far behind its start, which keeps it within 2 specks of the path.
pub const tail_reach: F32 = 1.5

// Bonds are closer together than this, so only a tip in open water goes so far without meeting one.
const longest_seam: F32 = 3

// A wedge takes one stride in a step, and a hand takes several. Neither strides past a bond.
const forced_stride: F32 = 0.5
const strides_by_hand = 8

// A tip moves by fits and starts, so it counts as running until it has been still for this long.
const steps_to_rest = 30

// An end that hasn't moved for this long freezes shut.
const patience = tide.steps_per_day * 3 / 2

// A crack runs square to the pull, so it has two ways to go.
pub table Side | sign: F32 {
  left         | -1
  right        | 1
}

// What moves the tip. A wedge leaves off at its goal, and a hand where the pointer was lifted.
pub type Drive = wedge(goal: Vec2) | hand(route: Route) | tide(side: Side) | spent

// What makes one crack unlike another. `pace` is how far the usual tide moves it in a step, and
// `reach` is how much farther it can move it in all.
pub data Nature { ridge: RidgeId, pace: F32, reach: F32, breadth: F32, rust: F32 }

pub fn Nature.random(ridge: RidgeId, edit rng: Rng) -> Nature {
  (vigor, luck) = rng.float32_pair()
  Nature {
    ridge,
    pace: mix(0.032, 0.062, vigor),
    reach: mix(45, 110, (vigor + luck) / 2),
    breadth: mix(0.36, 0.9, vigor * vigor),
    rust: luck,
  }
}

// The seam that carries a path on to a new place. A ridge tapers as its crack runs out of reach.
pub fn Nature.seam_after(self, last: Seam, to: Vec2) -> Seam {
  Seam {
    from: last.to,
    to,
    approach: (last.to - last.from).normalize_or_zero(),
    along: last.along + last.length(),
    breadth: @breadth * mix(0.25, 1, smoothstep(-2, 18, @reach)),
    rust: @rust,
    ridge: @ridge,
  }
}

// The way that the tide sends a tip. The grain of the ice turns it a little.
pub fn course(tide: Tide, at: Vec2, side: Side) -> Vec2 {
  grain = (noise(at * 0.03) - 0.5) * 0.7 + (noise(at * 0.6) - 0.5) * 0.25
  tide.pull().axis.perpendicular().rotate(direction(grain)) * side.sign
}

pub data Opening { bond: BondId, seam: Seam, opened_at: Int }

// The head of a scratch is the end that follows the hand. A nick's two ends are alike.
pub type Crack { pub readonly head: End, pub readonly tail: End }
  // Its two ends freeze into one ridge.
  claim @head.nature.ridge == @tail.nature.ridge
  // Nothing sets a spent end going again.
  claim every pub method {
    (old @head.drive is not :spent or @head.drive is :spent)
      and (old @tail.drive is not :spent or @tail.drive is :spent)
  }

pub fn Crack.new(at: Vec2, head: Drive, tail: Drive, nature: Nature, now: Int) -> Crack {
  Crack { head: End(at, head, nature, now), tail: End(at, tail, nature, now) }
}

pub fn Crack.is_running(self, now: Int) -> Bool { @head.is_running(now) or @tail.is_running(now) }

pub fn Crack.is_healed(self) -> Bool { @head.is_healed() and @tail.is_healed() }

pub fn Crack.open_ends(self) -> List<End> { [@head, @tail].filter(end => not end.is_healed()) }

pub fn Crack.open_end_count(self) -> Int {
  (if @head.is_healed() { 0 } else { 1 }) + (if @tail.is_healed() { 0 } else { 1 })
}

pub spec fn Crack.ridge(self) -> RidgeId { @head.nature.ridge }

pub spec fn Crack.is_forced(self) -> Bool { @head.is_forced() or @tail.is_forced() }

pub spec fn Crack.will_mend(self, bond: BondId) -> Bool {
  @head.will_mend(bond) or @tail.will_mend(bond)
}

pub fn Crack.step(edit self, edit sheet: Sheet, edit ledger: Ledger, tide: Tide) {
  // All that it ever freezes is part of its own ridge.
  claim @ridge() == old @ridge()
  claim every k in 0..old ledger.ridges.size { identical(ledger.ridges[k], old ledger.ridges[k]) }
  claim every k in old ledger.ridges.size..ledger.ridges.size {
    ledger.ridges[k].seam.ridge == @ridge()
  }

  // Each end that's still open freezes at most one speck.
  claim 0 <= old ledger.reserve - ledger.reserve <= (old self).open_end_count()

  // No limit changes, and each bond that's lost was snapped while it was past its own.
  claim sheet.has_limits_of(old sheet)
  claim every bond: BondId {
    if sheet.has_lost(bond, old sheet) { was_overstretched(bond, old sheet) }
  }

  // Between them, they keep track of each bond that they break, until it's mended.
  claim every bond: BondId {
    if (old sheet).holds(bond) or (old self).will_mend(bond) {
      sheet.holds(bond) or @will_mend(bond)
    }
  }

  is_scratching = @head.drive is :hand(_)
  @head.step(edit sheet, edit ledger, tide, @tail)
  @tail.step(edit sheet, edit ledger, tide, @head)
  if is_scratching and @tail.drive is not :spent { @give_start_to_tail() }
}

// A scratch's tail is too short to taper by itself, and it isn't yet known whether the tide will
// carry it on. So it takes over the first few openings, which then freeze when it does.
fn Crack.give_start_to_tail(edit self) {
  claim every bond: BondId {
    if (old self).will_mend(bond) { @will_mend(bond) }
  }

  while @head.openings.first() is some(first) and first.seam.along < taper_length - tail_reach {
    opening = @head.openings.remove(0)
    @tail.openings.insert(0, Opening { ..opening, seam: opening.seam.reversed() })
  }
}

pub fn Crack.lead(edit self, from: Vec2, to: Vec2) { @head.lead(from, to) }

pub fn Crack.let_go(edit self) { @head.let_go() }

// `last` is the newest seam. It ends at the last bond that the tip broke, or trails the tip through
// open water.
pub type End {
  pub readonly tip: Vec2,
  pub readonly drive: Drive,
  pub readonly openings: List<Opening> = [],
  pub readonly last: Seam,
  nature: Nature,
  moved_at: Int,
}
  claim every opening in @openings { opening.seam.ridge == @nature.ridge }
  // Nothing sets a spent end going again.
  claim every pub method {
    if old @drive is :spent { @drive is :spent }
  }

fn End.new(at: Vec2, drive: Drive, nature: Nature, now: Int) -> End {
  End { tip: at, drive, last: Seam { from: at, to: at }, nature, moved_at: now }
}

pub fn End.is_running(self, now: Int) -> Bool { now - @moved_at < steps_to_rest }

fn End.is_healed(self) -> Bool { @drive is :spent and @openings.is_empty() }

// Whether it's a nick or a scratch that's still being cut.
spec fn End.is_forced(self) -> Bool { @drive is :wedge(_) | :hand(_) }

spec fn End.will_mend(self, bond: BondId) -> Bool {
  any opening in @openings { opening.bond == bond }
}

// `other` is the crack's other end.
pub fn End.step(edit self, edit sheet: Sheet, edit ledger: Ledger, tide: Tide, other: End) {
  spec before = old ledger

  // It freezes at most one speck, which goes on top of the others.
  claim ledger.now == before.now and 0 <= before.reserve - ledger.reserve <= 1
  claim every k in 0..before.ridges.size { identical(ledger.ridges[k], before.ridges[k]) }
  claim every k in before.ridges.size..ledger.ridges.size {
    ledger.ridges[k].frozen_at == ledger.now and ledger.ridges[k].seam.ridge == @nature.ridge
  }

  claim @nature.ridge == old @nature.ridge

  claim if (old self).is_healed() { ledger.reserve == before.reserve }

  // No limit changes, and each bond that's lost was snapped while it was past its own.
  claim sheet.has_limits_of(old sheet)
  claim every bond: BondId {
    if sheet.has_lost(bond, old sheet) { was_overstretched(bond, old sheet) }
  }

  // It keeps track of each bond that it breaks, until it has mended it.
  claim every bond: BondId {
    if (old sheet).holds(bond) or (old self).will_mend(bond) {
      sheet.holds(bond) or @will_mend(bond)
    }
  }

  // Left to the tide it stretches no bond, and only breaks those that it finds past their limits.
  claim if not (old self).is_forced() {
    every bond: BondId {
      was_past_limit = (old sheet).is_past_limit(bond)
      sheet.is_past_limit(bond) == was_past_limit
        and (was_past_limit or not sheet.has_lost(bond, old sheet))
    }
  }

  // It's spent once its reach is used up, or the tide hasn't moved it for a day and a half.
  claim if @nature.reach <= 0 { @drive is :spent }
  claim if @drive is :tide(_) { ledger.now - @moved_at <= promised.day_and_half }

  // From then on it breaks nothing, and while there's water it keeps freezing.
  claim if old @drive is :spent {
    every bond: BondId { not sheet.has_lost(bond, old sheet) }
  }

  claim if old @drive is :spent and (old @openings).first() is some(oldest) {
    is_due = ledger.now % promised.steps_between_freezes == 0
      and ledger.now - oldest.opened_at >= promised.twelfth_of_day
    if is_due and before.reserve > 0 { @openings.size == old @openings.size - 1 }
  }

  match @drive {
    :wedge(goal) => if @force_toward(goal, edit sheet, ledger.now) { @leave_to(tide) }
    :hand(_) => for _ in 0..strides_by_hand { @follow_hand(tide, edit sheet, ledger.now) }
    :tide(side) => @run(tide, side, edit sheet, ledger.now)
    :spent => {}
  }

  if @nature.reach <= 0 or (@drive is :tide(_) and ledger.now - @moved_at > patience) {
    @drive = :spent
  }

  if ledger.now % steps_between_freezes == 0 or @openings.size > 2 * worked_openings {
    @freeze_oldest(edit sheet, edit ledger, other)
  }
}

// The tip only moves while the bond ahead of it is stretched past its limit. A stronger tide
// moves it faster, which makes wider arcs.
fn End.run(edit self, tide: Tide, side: Side, edit sheet: Sheet, now: Int) {
  (heading, ahead) = way_on(sheet, @tip, course(tide, @tip, side)) else return
  stride = min(@nature.pace * mix(0.4, 1.4, F32(tide.strength) / 100), ahead.distance)
  @nature.reach -= stride
  @move_by(heading * stride, now)
  if stride == ahead.distance { @open(ahead.bond, edit sheet, now) }
}

// The tide hardly lengthens a bond that lies along a crack's course. So a tip that meets one tries
// these turns, in radians, and goes around it.
const swerves: List<F32> = [0, 0.4, -0.4, 0.8, -0.8]

// The heading nearest to `straight` on which the first bond is past its limit, and that bond.
fn way_on(sheet: Sheet, at: Vec2, straight: Vec2) -> (Vec2, Obstacle)? {
  // Most tips are at rest, and this is much quicker than looking along each heading.
  if not sheet.may_give_near(at) { return none }

  for swerve in swerves {
    heading = straight.rotate(direction(swerve))
    ahead = sheet.bond_ahead(at, heading) else continue
    if sheet.is_past_limit(ahead.bond) { return (heading, ahead) }
  }

  none
}

// Takes one stride along the route. At its end, the tip waits for as long as the pointer is down.
fn End.follow_hand(edit self, tide: Tide, edit sheet: Sheet, now: Int) {
  if edit @drive is :hand(route) {
    route.pass(@tip, forced_stride)
    (goal, is_held) = (route.goal, route.is_held)
    if @force_toward(goal, edit sheet, now) and not is_held { @leave_to(tide) }
  }
}

// Takes one stride toward a goal, wedging apart a bond that's in the way. Returns whether the tip
// was already there.
fn End.force_toward(edit self, goal: Vec2, edit sheet: Sheet, now: Int) -> Bool {
  if (goal - @tip).length() < forced_stride { return true }

  heading = (goal - @tip).normalize_or_zero()
  if sheet.bond_ahead(@tip, heading) is some(ahead) and ahead.distance <= forced_stride {
    if not sheet.is_past_limit(ahead.bond) { sheet.wedge(ahead.bond) }
    @move_by(heading * ahead.distance, now)
    @open(ahead.bond, edit sheet, now)
  } else {
    @move_by(heading * forced_stride, now)
  }

  false
}

fn End.move_by(edit self, offset: Vec2, now: Int) {
  @tip += offset
  @moved_at = now

  // A seam is straight, so a long one would lie across ice that the tip had gone around.
  behind = @last.to - @tip
  if behind.length() > longest_seam {
    @last = @nature.seam_after(@last, @tip + behind.normalize_or_zero() * longest_seam)
  }
}

fn End.open(edit self, bond: BondId, edit sheet: Sheet, now: Int) {
  if not sheet.snap(bond) { return }
  @last = @nature.seam_after(@last, @tip)
  @openings.push(Opening { bond, seam: @last, opened_at: now })
}

// The tide carries the crack on to whichever side it was already going.
fn End.leave_to(edit self, tide: Tide) {
  goes_right = direction(tide.bearing).cross(@tip - @last.from) >= 0
  @drive = :tide(if goes_right { :right } else { :left })
}

fn End.freeze_oldest(edit self, edit sheet: Sheet, edit ledger: Ledger, other: End) {
  // An opening only closes by taking one speck of water from the reserve.
  claim old @openings.size - @openings.size == old ledger.reserve - ledger.reserve

  oldest = @openings.first() else return
  is_worked = @drive is not :spent and @openings.size <= worked_openings
  if is_worked or ledger.now - oldest.opened_at < steps_to_freeze { return }

  if ledger.freeze(@tapered(oldest.seam, other)) {
    sheet.mend(oldest.bond)
    _ = @openings.remove(0)
  }
}

// How far it has been cut from where the crack began.
fn End.length(self) -> F32 { @last.along + @last.length() }

// However soon a crack stops, its ridge narrows toward both ends.
fn End.tapered(self, seam: Seam, other: End) -> Seam {
  if @drive is not :spent { return seam }

  along = seam.along + seam.length() / 2
  from_end = min(@length() - along, other.length() + along)
  widest = @nature.breadth * mix(0.25, 1, smoothstep(0, taper_length, from_end))
  Seam { ..seam, breadth: min(seam.breadth, widest) }
}

// These two do nothing to an end that isn't in the viewer's hand.
pub fn End.lead(edit self, from: Vec2, to: Vec2) {
  if edit @drive is :hand(route) { route.extend(from, to) }
}

pub fn End.let_go(edit self) {
  if edit @drive is :hand(route) { route.let_go() }
}
