// Changes to a plan that aren't strokes are kept as runs of cells.
import json { Json }
import ./grid { Coordinate, cells_across }
import ./plan { Material, Plan }

// The cells of row y from `first` to `last` become this material.
pub data Run { y: Coordinate, first: Coordinate, last: Coordinate, material: Material }
pub Run is Json

pub spec fn Run.covers(self, x: Int, y: Int) -> Bool { y == @y and @first <= x <= @last }

// The last run that covers a cell decides its material.
pub spec fn material_after(runs: [Run], before: Material, x: Int, y: Int) -> Material {
  claim if any run in runs { run.covers(x, y) } {
    any run in runs { run.covers(x, y) and run.material == result }
  } else {
    result == before
  }

  last = runs.last() else return before
  if last.covers(x, y) {
    last.material
  } else {
    material_after(runs[..runs.size - 1], before, x, y)
  }
}

pub fn apply(runs: [Run], edit plan: Plan) {
  claim every x: Coordinate, y: Coordinate {
    plan.at(x, y) == material_after(runs, (old plan).at(x, y), x, y)
  }

  for run in runs { run.apply(edit plan) }
}

fn Run.apply(self, edit plan: Plan) {
  claim every x: Coordinate, y: Coordinate {
    plan.at(x, y) == if @covers(x, y) { @material } else { (old plan).at(x, y) }
  }

  for next in @first..@last + 1 {
    invariant every x: Coordinate, y: Coordinate {
      plan.at(x, y) == if @covers(x, y) and x < next { @material } else { (old plan).at(x, y) }
    }

    plan.set(next, @y, @material)
  }
}

// Whether these runs cover just the cells where the plans differ, and give them their new material.
pub spec fn leads_between(runs: [Run], before: Plan, after: Plan) -> Bool {
  (every run in runs { run.is_change(before, after) })
    and every x: Coordinate, y: Coordinate { is_accounted_for(runs, before, after, x, y) }
}

pub spec fn Run.is_change(self, before: Plan, after: Plan) -> Bool {
  @first <= @last and every x: Coordinate {
    if @first <= x <= @last {
      before.at(x, @y) != @material and after.at(x, @y) == @material
    }
  }
}

spec fn is_accounted_for(
  runs: [Run],
  before: Plan,
  after: Plan,
  x: Coordinate,
  y: Coordinate,
) -> Bool {
  before.at(x, y) == after.at(x, y) or any run in runs { run.covers(x, y) }
}

// Returns the runs that turn one plan into the other.
pub fn between(before: Plan, after: Plan) -> List<Run> {
  claim leads_between(result, before, after)

  var found = List<Run>()
  for y in 0..cells_across {
    invariant every run in found { run.is_change(before, after) }

    for x in 0..cells_across {
      invariant every column: Coordinate, row: Coordinate {
        (row, column) >= (y, x) or is_accounted_for(found, before, after, column, row)
      }

      material = after.at(x, y)
      if material == before.at(x, y) { continue }
      if found.last() is some(run) and (run.y, run.last, run.material) == (y, x - 1, material) {
        found[found.size - 1].last = x
      } else {
        found.push(Run { y, first: x, last: x, material })
      }
    }
  }

  found
}
