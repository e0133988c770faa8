// Simple plans for the tests to share.
import random
import ./design { Design }
import ./grid { Grid }
import ./mark { Mark, Nib, Tool }
import ./plan { Plan }
import ./vector { Vector }

// Solid wood, with a groove for each box. A box is its left, top, width and height.
pub fn boxes(grooves: [(Int, Int, Int, Int)]) -> Plan {
  var made: Plan = Grid.filled(plan.Material.wood)
  for (left, top, width, height) in grooves {
    for y in top..top + height {
      for x in left..left + width { made.set(x, y, :groove) }
    }
  }

  made
}

pub fn scribble(seed: Int) -> Design {
  var rng = random.new(seed)
  var made = Design { repeats: 4 + seed % 13 }
  for _ in 0..30 {
    tool = Tool { nib: Nib.all[rng.below(3)], width: 3 + rng.below(12) }
    var stroke = List<Vector>(), point = Vector.polar(rng.float() * 7.0, rng.float() * 250.0)
    for _ in 0..4 {
      stroke.push(point)
      point += Vector.polar(rng.float() * 7.0, 50.0)
    }

    made.add_mark(Mark.drawn(tool, stroke, made.repeats))
  }

  made
}
