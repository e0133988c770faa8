import ./blank { Blank, outer_radius }
import ./design { Design }
import ./grid { Grid, cells_across }
import ./patterns
import ./plan { Material }

fn figures(carved: Mold) -> (Int, Int, Int, Int) {
  found = of(carved)
  (found.room_ml, found.cake_grams, found.dough_grams, found.filling_grams)
}

fn figures_for(design: Design) -> (Int, Int, Int, Int) {
  ready = Blank(design.repeats)
  figures(mold.carve(design.cut_into(ready), ready.basin, design.depth))
}

test "the room and the weights follow the repeats, the grooves and the depth" {
  expect figures_for(Design {}) == (262, 314, 94, 220)
  expect figures_for(Design { repeats: 16 }) == (265, 318, 95, 223)
  expect figures_for(patterns.sample()) == (264, 317, 95, 222)
  expect figures_for(Design { depth: 16 }) == (162, 194, 58, 136)
  expect figures_for(Design { depth: 36 }) == (362, 435, 131, 304)
}

// A plain hollow that's 25 mm deep, so each cell of it holds a thousandth of a ml.
fn hollow_of(cells: Int) -> Mold {
  basin: mold.Basin =
    Grid.filled_by((x, y) => if y * cells_across + x < cells { 26_000 } else { 0 })
  mold.carve(Grid.filled(Material.wood), basin, 25)
}

test "halves round up, and the weight comes from the unrounded room" {
  expect figures(hollow_of(12_499)) == (12, 15, 5, 10)
  expect figures(hollow_of(12_500)) == (13, 15, 5, 10)
  expect figures(hollow_of(11_249)) == (11, 13, 4, 9)
  expect figures(hollow_of(11_250)) == (11, 14, 4, 10)
}

expect F64(width_mm) == (2.0 * outer_radius / F64(cells_per_mm)).round()
