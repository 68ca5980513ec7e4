// All of the moon's water, counted in specks. Each is part of the sheet, part of a ridge, or liquid
// in the reserve below. Other modules can only change a Ledger by these methods, so its rules hold
// whatever they do.
import ./lattice
import ./seam { Seam }
import ./thaw { Thaw }

pub const total = 27_000

pub data RidgeSpeck { seam: Seam, frozen_at: Int }

// `now` counts the world's steps. It's kept here so that no speck can be given a false age.
pub type Ledger {
  pub readonly ridges: List<RidgeSpeck>,
  pub readonly reserve: Size,
  pub readonly now: Int,
}
  // The ice specks and the reserve always add up to the same total.
  claim lattice.speck_count + @ridges.size + @reserve == total
  // The ridges are in order from oldest to youngest, which is the order that they're drawn in.
  claim every later in 0..@ridges.size {
    every earlier in 0..later { @ridges[earlier].frozen_at <= @ridges[later].frozen_at }
  }
  claim every speck in @ridges { speck.frozen_at <= @now }

pub fn Ledger.new() -> Ledger {
  Ledger { ridges: [], reserve: total - lattice.speck_count, now: 0 }
}

pub fn Ledger.ice(self) -> Int {
  claim result + @reserve == total

  lattice.speck_count + @ridges.size
}

pub fn Ledger.tick(edit self) {
  claim @now == old @now + 1 and identical(@ridges, old @ridges)

  @now += 1
}

// Freezes one speck of the reserve into a seam. Returns false if there's no water left.
pub fn Ledger.freeze(edit self, seam: Seam) -> Bool {
  claim result == (old @reserve > 0)
  claim if result {
    identical(@ridges, old @ridges + [RidgeSpeck { seam, frozen_at: @now }])
  }

  claim if not result { identical(self, old self) }

  if @reserve == 0 { return false }
  @ridges.push(RidgeSpeck { seam, frozen_at: @now })
  @reserve -= 1
  true
}

// With less water than this under it, the shell sags and its oldest ridges sink.
pub const low_reserve = 1000

// Melts just enough of the oldest ridge specks to bring the reserve back up to its low mark.
pub fn Ledger.sink_oldest(edit self) {
  claim @reserve == max(old @reserve, low_reserve)
  claim identical(@ridges[..], (old @ridges)[@reserve - old @reserve..])

  if @reserve >= low_reserve { return }
  @ridges.remove_range(0, low_reserve - @reserve)
  @reserve = low_reserve
}

// Returns to the reserve all the ridge specks that a thaw reaches.
pub fn Ledger.melt(edit self, thaw: Thaw) {
  claim identical(@ridges, (old @ridges).filter(speck => not thaw.melts(speck.seam)))

  frozen_before = @ridges.size
  @ridges.retain(speck => not thaw.melts(speck.seam))
  @reserve += frozen_before - @ridges.size
}
