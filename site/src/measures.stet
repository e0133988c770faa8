// How big a mold is, and how much goes in it.
import ./grid { cells_per_mm }
import ./mold { Depth, Mold, microns_per_mm }

// This is across the scallops, to the nearest millimeter.
pub const width_mm = 118

// Room is counted in slices that are one cell wide and long, and a micron deep.
const slices_per_ml = cells_per_mm * cells_per_mm * microns_per_mm * 1000

pub data Measures {
  depth: Depth,
  room_ml: Int,
  cake_grams: Int,
  dough_grams: Int,
  filling_grams: Int,
}

pub fn of(mold: Mold) -> Measures {
  claim result.depth == mold.depth
  claim is_rounded(result.room_ml, grid.total(mold.depths), 25_000_000)
  claim is_rounded(result.cake_grams, 12 * grid.total(mold.depths), 250_000_000)
  claim is_rounded(result.dough_grams, 30 * result.cake_grams, 100)
  claim result.dough_grams + result.filling_grams == result.cake_grams

  room = grid.total(mold.depths)
  cake_grams = rounded(room * 6, slices_per_ml * 5)
  dough_grams = rounded(cake_grams * 3, 10)
  Measures {
    depth: mold.depth,
    room_ml: rounded(room, slices_per_ml),
    cake_grams,
    dough_grams,
    filling_grams: cake_grams - dough_grams,
  }
}

// Whether this is the whole number that's nearest to a fraction, where a half goes up.
spec fn is_rounded(whole: Int, over: Int, under: Int) -> Bool {
  (2 * whole - 1) * under <= 2 * over < (2 * whole + 1) * under
}

fn rounded(over: Int, under: Int) -> Int { (2 * over + under).floor_div(2 * under) }
