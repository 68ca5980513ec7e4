// All of the moon's water, counted in specks. Each is part of the sheet, part of a ridge, or liquid
// in the reserve below. Other modules can only change a Ledger by these methods, so its rules hold
// whatever they do.
import ./lattice
import ./promised
import ./seam { Seam }
import ./thaw { Thaw }

pub const total = 27_000

// A speck begins to wear down when this many others are left to sink before it. From then on, it
// loses one unit of height for each speck that freezes.
pub const full_height = 1800

pub type Height = Int where 0 <= it <= full_height

// A thaw puts off every speck's turn to sink, so `worn_to` keeps the height that it had then.
pub data RidgeSpeck { seam: Seam, frozen_at: Int, worn_to: Height = full_height }

// `now` counts the world's steps. It's kept here so that no speck can be given a false age.
pub type Ledger {
  pub readonly ridges: List<RidgeSpeck>,
  pub readonly reserve: Size,
  pub readonly now: Int,
}
  // The ice specks and the reserve always add up to the same total.
  claim lattice.speck_count + @ridges.size + @reserve == total
  // The ridges are in order from oldest to youngest, which is the order that they're drawn in.
  claim every later in 0..@ridges.size {
    every earlier in 0..later { @ridges[earlier].frozen_at <= @ridges[later].frozen_at }
  }
  claim every speck in @ridges { speck.frozen_at <= @now }
  // A younger speck hasn't been worn lower than an older one.
  claim every later in 0..@ridges.size {
    every earlier in 0..later { @ridges[earlier].worn_to <= @ridges[later].worn_to }
  }
  // No speck ever rises, and none wears while it's among the youngest 6,000.
  claim every method {
    every k in 0..@ridges.size {
      k >= old @ridges.size or any was in k..old @ridges.size { @has_only_worn(k, old self, was) }
    }
  }

// Whether speck `k` is the one that was number `was` before, and has at most worn in its turn.
spec fn Ledger.has_only_worn(self, k: Int, before: Ledger, was: Int) -> Bool {
  identical(@ridges[k].seam, before.ridges[was].seam)
    and @ridges[k].frozen_at == before.ridges[was].frozen_at
    and @height(k) <= before.height(was)
    and (k < @ridges.size - promised.youngest_specks or @height(k) == before.height(was))
}

pub fn Ledger.new() -> Ledger {
  Ledger { ridges: [], reserve: total - lattice.speck_count, now: 0 }
}

pub fn Ledger.ice(self) -> Int {
  claim result + @reserve == total

  lattice.speck_count + @ridges.size
}

// How tall a ridge speck stands. It's worn to nothing by the time that it's next to sink.
pub fn Ledger.height(self, k: Int) -> Height {
  freezes_to_go = max(k + @reserve - low_reserve, 0)
  min(@ridges[k].worn_to, freezes_to_go)
}

pub fn Ledger.tick(edit self) {
  claim @now == old @now + 1 and identical(@ridges, old @ridges)

  @now += 1
}

// Freezes one speck of the reserve into a seam. Returns false if there's no water left.
pub fn Ledger.freeze(edit self, seam: Seam) -> Bool {
  claim result == (old @reserve > 0)
  claim if result {
    identical(@ridges, old @ridges + [RidgeSpeck { seam, frozen_at: @now }])
  }

  claim if result { @height(@ridges.size - 1) == full_height }
  claim if not result { identical(self, old self) }

  if @reserve == 0 { return false }
  @ridges.push(RidgeSpeck { seam, frozen_at: @now })
  @reserve -= 1
  true
}

// With less water than this under it, the shell sags and its oldest ridges sink.
pub const low_reserve = 1000

// Melts just enough of the oldest ridge specks to bring the reserve back up to its low mark.
pub fn Ledger.sink_oldest(edit self) {
  claim @reserve == max(old @reserve, low_reserve)
  claim identical(@ridges[..], (old @ridges)[@reserve - old @reserve..])

  // Each speck that sinks has already worn away.
  claim every k in 0..@reserve - old @reserve { (old self).height(k) == 0 }

  if @reserve >= low_reserve { return }
  @ridges.remove_range(0, low_reserve - @reserve)
  @reserve = low_reserve
}

// The ridge specks, each with the height that it has now.
fn Ledger.worn_specks(self) -> List<RidgeSpeck> {
  List.filled_by(@ridges.size, k => RidgeSpeck { ..@ridges[k], worn_to: @height(k) })
}

// Returns to the reserve all the ridge specks that a thaw reaches.
pub fn Ledger.melt(edit self, thaw: Thaw) {
  claim identical(@ridges, (old self).worn_specks().filter(speck => not thaw.melts(speck.seam)))

  // Every other speck keeps just the height that it had.
  claim every k, speck in @ridges { @height(k) == speck.worn_to }

  frozen_before = @ridges.size
  @ridges = @worn_specks().filter(speck => not thaw.melts(speck.seam))
  @reserve += frozen_before - @ridges.size
}
