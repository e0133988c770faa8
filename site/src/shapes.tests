// Simple plans for the tests to share.
import ./grid { Grid }
import ./plan { Plan }

// Solid wood, with a groove for each box. A box is its left, top, width and height.
pub fn boxes(grooves: [(Int, Int, Int, Int)]) -> Plan {
  var made: Plan = Grid.filled(plan.Material.wood)
  for (left, top, width, height) in grooves {
    for y in top..top + height {
      for x in left..left + width { made.set(x, y, :groove) }
    }
  }

  made
}
