// The age, height and outline of each speck of ridge. The picture draws these, and pointing goes by
// them too, so the two agree on which ridge is on top.
import shading { Vec2, mix, smoothstep }
import ./ledger { Ledger, full_height, low_reserve }
import ./promised
import ./seam { RidgeId, Seam }
import ./tide

// A speck of ridge as it's drawn. `age` is in days, and `height` falls from 1.0 to 0.0 as its turn
// to sink comes near.
pub data Piece { seam: Seam, age: F32, height: F32 }

// There's a piece for each of the ledger's specks, in the same order. A later quad covers an
// earlier one, so wherever two ridges cross, the younger is on top.
pub fn pieces(ledger: Ledger) -> List<Piece> {
  claim result.size == ledger.ridges.size
  claim every k in 0..result.size { identical(result[k].seam, ledger.ridges[k].seam) }
  claim every k, piece in result {
    identical(piece.age, days_in(ledger.now - ledger.ridges[k].frozen_at))
  }

  // A later piece never stands lower, or an earlier one would show through it.
  claim every later in 0..result.size {
    every earlier in 0..later { result[later].height >= result[earlier].height }
  }

  // A speck has worn away to nothing by the time that it's next to sink.
  claim every k, piece in result {
    if k <= low_reserve - ledger.reserve { piece.height == 0 }
  }

  // Each is drawn at its speck's share of the full height.
  claim every k, piece in result {
    (F64(piece.height) * promised.full_height - F64(ledger.height(k))).abs()
      <= F64(ledger.height(k)) * 1e-6
  }

  List.filled_by(ledger.ridges.size, k => piece_of(ledger, k))
}

pub fn piece_of(ledger: Ledger, k: Int) -> Piece {
  Piece {
    seam: ledger.ridges[k].seam,
    age: days_in(ledger.now - ledger.ridges[k].frozen_at),
    height: F32(ledger.height(k)) / full_height,
  }
}

fn days_in(steps: Int) -> F32 {
  claim if steps >= 0 {
    (F64(result) * promised.day - F64(steps)).abs() <= F64(steps) * 1e-6 + 1e-9
  }

  F32(steps) / tide.steps_per_day
}

pub fn Piece.is_lit(self, lit: RidgeId?) -> Bool { lit == @seam.ridge and @height > 0 }

// Whether a place is inside the outline that's drawn.
pub fn Piece.covers(self, at: Vec2) -> Bool {
  not @seam.is_behind(at) and @seam.way_to(at).length() <= @lumpy_breadth(at, @lumps(at))
}

pub fn Piece.lumps(self, at: Vec2) -> F32 {
  @seam.lumps(at, 1.7) * 0.6 + @seam.lumps(at, 5.5) * 0.4
}

pub fn Piece.lumpy_breadth(self, at: Vec2, lumps: F32) -> F32 {
  @breadth() * mix(0.85, 1.15, lumps) * mix(0.8, 1.2, @seam.lumps(at, 0.25))
}

// A ridge wells up out of its crack, and dwindles as it sinks.
fn Piece.breadth(self) -> F32 {
  @seam.breadth * mix(0.4, 1, smoothstep(0, 0.12, @age)) * max(@height.sqrt(), 0.01)
}
