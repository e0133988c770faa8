import ./blank { Blank }
import ./design { Design }
import ./grid { Grid, cells_across, coordinate_of }
import ./mark { Mark }
import ./miller { Place, bounds, height_at, is_closed, read_stl, volume_in_ml }
import ./shapes { scribble }
import ./tool { Tool }
import ./vector { Vector }

fn carved(design: Design) -> Mold {
  ready = Blank(design.repeats)
  mold.carve(design.cut_into(ready), ready.basin, design.depth)
}

test "a blank mold is a plain block, 10 mm thicker than its hollow is deep" {
  (depth, thickness, volume) = each((26, 36.0, 384.5), (16, 26.0, 305.2))
  facets = read_stl(of(carved(Design { depth })))
  expect bounds(facets)
    == (Place { x: -67.0, y: -67.0, z: 0.0 }, Place { x: 67.0, y: 67.0, z: thickness })
  expect volume_in_ml(facets).is_near(volume, 0.5)
  expect height_at(facets, 0.0, 0.0) == 10.0 and height_at(facets, 60.0, 60.0) == thickness
}

test "a line at the drawing's top right is a groove at the model's top left, at any depth" {
  var design = Design { depth: each(26, 36) }
  stroke = [Vector { x: 20.0, y: -50.0 }, Vector { x: 80.0, y: -50.0 }]
  design.add_mark(Mark.drawn(Tool { nib: :line, width: 19 }, stroke, 12))
  facets = read_stl(of(carved(design)))
  expect bounds(facets).1.z == F64(design.depth + 10)
  expect height_at(facets, 10.0, 10.0) == 10.0 and height_at(facets, -10.0, -10.0) == 10.0

  nearby = facets.filter(it => (it.a.x + 10.0).abs() < 1.0 and (it.a.y - 10.0).abs() < 5.0)
  across = List.filled_by(81, step => 6.0 + F64(step) * 0.1)
  lowest = across.min_by(y => height_at(nearby, -10.0, y)) else panic("there are places to try")
  expect lowest.is_near(10.0, 0.2) and height_at(nearby, -10.0, lowest).is_near(8.0, 0.01)
}

test "a tangle's model is a closed solid, and a cake pressed in it is the page's cake" {
  set_time_limit(2m)
  mold = carved(Design { ..scribble(3), depth: 36 })
  facets = read_stl(of(mold))
  expect is_closed(facets) and facets.all(it => it.is_proper())
  expect not is_closed(facets[..1000])

  // The cake is turned over from side to side, so its right is the model's left.
  cake = mold.turn_out()
  var is_pressed = Grid.filled(false), worst = 0.0
  for facet in facets {
    for corner in [facet.a, facet.b, facet.c] {
      (x, y) = (coordinate_of(-corner.x * 5.0), coordinate_of(-corner.y * 5.0))
      middle = grid.center_of(x, y) / 5.0
      height = facet.height_at(-middle.x, -middle.y) else continue
      worst = max(worst, (46.0 - height - F64(cake.heights.at(x, y)) / 1000.0).abs())
      is_pressed.set(x, y, true)
    }
  }

  expect worst <= 0.01
  expect List
    .filled_by(
      cells_across * cells_across,
      cell => is_pressed.at(cell % cells_across, cell / cells_across),
    )
    .all(it => it)
}
