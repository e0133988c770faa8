// Changes to a plan that aren't strokes are kept as runs of cells.
import json { Json }
import ./grid { Coordinate, side }
import ./plan { Material, Plan }

// The cells of row y from `first` to `last` become this material.
pub data Run { y: Coordinate, first: Coordinate, last: Coordinate, material: Material }
pub Run is Json

pub spec fn Run.covers(self, x: Int, y: Int) -> Bool { y == @y and @first <= x <= @last }

pub fn apply(runs: [Run], edit plan: Plan) {
  claim every x: Coordinate, y: Coordinate {
    plan.at(x, y) == (old plan).at(x, y) or any run in runs { run.covers(x, y) }
  }

  for run in runs {
    for x in run.first..=run.last { plan.set(x, run.y, run.material) }
  }
}

// Returns the runs that turn one plan into the other.
pub fn between(before: Plan, after: Plan) -> List<Run> {
  var found = List<Run>()
  for y in 0..side {
    for x in 0..side {
      material = after.at(x, y)
      if material == before.at(x, y) { continue }
      if found.last() is some(run) and (run.y, run.last, run.material) == (y, x - 1, material) {
        found[found.size - 1].last = x
      } else {
        found.push(Run { y, first: x, last: x, material })
      }
    }
  }

  found
}
