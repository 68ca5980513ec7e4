// The whole simulation, with nothing in it about drawing: the sheet, its cracks and its water.
import random { Rng }
import shading { Vec2, direction }
import ./crack { Crack, Drive, End, Nature, tail_reach }
import ./lattice { BondId }
import ./ledger { Ledger }
import ./meteors { Shower }
import ./promised
import ./route { Route }
import ./seam { RidgeId, Seam }
import ./sheet { Sheet }
import ./thaw { Thaw }
import ./tide { Percent, Tide }

pub const usual_strength = 60

// A nick reaches this far each way. A much shorter one gathers too little strain to grow.
const nick_reach: F32 = 5

// No meteors are launched while `meteor_aim` is none.
pub type Moon {
  pub readonly sheet: Sheet,
  pub readonly ledger: Ledger,
  pub readonly cracks: List<Crack> = [],
  pub readonly shower: Shower = Shower(),
  pub readonly thaws: List<Thaw> = [],
  pub strength: Percent = usual_strength,
  pub meteor_aim: Vec2? = none,
  rng: Rng,
  next_ridge: RidgeId,
}
  // No bond is broken and then forgotten.
  claim every bond: BondId {
    @sheet.holds(bond) or any crack in @cracks { crack.will_mend(bond) }
  }
  // No two cracks freeze into the same ridge, and a new one never takes the number of an old ridge.
  claim every later in 0..@cracks.size {
    every earlier in 0..later { @cracks[earlier].ridge() < @cracks[later].ridge() }
  }
  claim every crack in @cracks { crack.ridge() < @next_ridge }
  claim every speck in @ledger.ridges { speck.seam.ridge < @next_ridge }
  // Over a whole step or touch, no limit changes, and each bond that's lost was snapped while it
  // was stretched past its own.
  claim every method { @sheet.has_limits_of(old @sheet) }
  claim every method {
    every bond: BondId {
      if @sheet.has_lost(bond, old @sheet) { sheet.was_overstretched(bond, old @sheet) }
    }
  }

pub fn Moon.new(seed: Int, take ledger: Ledger = Ledger()) -> Moon {
  last_ridge = ledger.ridges.map(speck => speck.seam.ridge).max() else 0
  Moon { sheet: Sheet(), ledger, rng: random.new(seed), next_ridge: last_ridge + 1 }
}

// The same moon, down to its luck.
pub fn Moon.duplicate(self) -> Moon {
  claim identical(result, self)

  Moon {
    sheet: @sheet.duplicate(),
    ledger: @ledger,
    cracks: @cracks,
    shower: @shower,
    thaws: @thaws,
    strength: @strength,
    meteor_aim: @meteor_aim,
    rng: @rng,
    next_ridge: @next_ridge,
  }
}

pub fn Moon.tide(self) -> Tide { Tide(@ledger.now, @strength) }

// The ends of its cracks that haven't healed yet.
pub fn Moon.open_ends(self) -> List<End> { @cracks.flat_map(crack => crack.open_ends()) }

fn Moon.open_end_count(self) -> Int { @cracks.sum(crack => crack.open_end_count()) }

pub fn Moon.step(edit self) {
  spec before = old @ledger
  spec sunk = max(ledger.low_reserve - before.reserve, 0)
  spec kept = before.ridges.size - sunk

  // The reserve is brought up to its low mark, and then each open end takes at most one speck of
  // it.
  claim @ledger.reserve >= max(before.reserve, promised.low_reserve) - (old self).open_end_count()

  // Only the oldest ridge specks sink for that, and whatever freezes goes on top of the rest.
  claim @ledger.now == before.now + 1 and @ledger.ridges.size >= kept
  claim every k in 0..kept { identical(@ledger.ridges[k], before.ridges[sunk + k]) }
  claim every k in kept..@ledger.ridges.size { @ledger.ridges[k].frozen_at == @ledger.now }

  // A wedge can stretch any bond past its limit, so the tide must never use one. With no nick or
  // scratch being cut, each bond that's lost is still past its limit in the sheet that's shown.
  claim if every crack in old @cracks { not crack.is_forced() } {
    every bond: BondId {
      if @sheet.has_lost(bond, old @sheet) { @sheet.is_past_limit(bond) }
    }
  }

  claim before Sheet.wedge(_, _) {
    any crack in old @cracks { crack.is_forced() }
  }

  @ledger.tick()
  @ledger.sink_oldest()
  tide_now = @tide()
  @sheet.flex(tide_now.pull())
  spec cracks_before = @cracks
  spec water = @ledger.reserve
  for k, edit crack in @cracks {
    invariant @ledger.reserve
      >= water - cracks_before[..k].sum(each_crack => each_crack.open_end_count())

    crack.step(edit @sheet, edit @ledger, tide_now)
  }

  @cracks.retain(crack => not crack.is_healed())

  if @meteor_aim is some(aim) { @shower.maybe_launch(aim, @open_end_count(), edit @rng) }
  for at in @shower.step() { @nick(at) }

  for edit thaw in @thaws { thaw.age += 1 }
  @thaws.retain(thaw => thaw.warmth() > 0)
}

// Two places are the ends of one straight move of the pointer, which may be longer than the way
// around the back of the shell.
pub type Touch =
  | nick(at: Vec2)
  | start_scratch(from: Vec2, toward: Vec2)
  | scratch_on(from: Vec2, to: Vec2)
  | let_go
  | thaw(from: Vec2, to: Vec2)

pub fn Moon.touch(edit self, touch: Touch) {
  // A touch only starts or steers cracks, so bonds break in steps alone. Only a thaw takes ridges.
  claim identical(@sheet, old @sheet)
  claim touch is :thaw(_, _) or identical(@ledger, old @ledger)

  match touch {
    :nick(at) => @nick(at)
    :start_scratch(from, toward) => @start_scratch(from, toward)
    :scratch_on(from, to) => for edit crack in @cracks { crack.lead(from, to) }
    :let_go => for edit crack in @cracks { crack.let_go() }
    :thaw(from, to) => @warm(Thaw { stroke: Seam { from, to } })
  }
}

// Wedges open a short slit, across the day's strongest pull.
pub fn Moon.nick(edit self, at: Vec2) {
  half = direction(@tide().bearing).perpendicular() * nick_reach
  @start_crack(at, :wedge(at + half), :wedge(at - half))
}

// One end of a scratch follows the hand, and the other is left to the tide.
fn Moon.start_scratch(edit self, from: Vec2, toward: Vec2) {
  behind = from - (toward - from).normalize_or_zero() * tail_reach
  @start_crack(from, :hand(Route(toward)), :wedge(behind))
}

// Each crack freezes into a ridge of its own.
fn Moon.start_crack(edit self, at: Vec2, head: Drive, tail: Drive) {
  claim @cracks.last() is some(crack)
    and every speck in @ledger.ridges { speck.seam.ridge != crack.ridge() }

  nature = Nature.random(@next_ridge, edit @rng)
  @cracks.push(Crack(at, head, tail, nature, @ledger.now))
  @next_ridge += 1
}

fn Moon.warm(edit self, thaw: Thaw) {
  @ledger.melt(thaw)
  @thaws.push(thaw)
}
