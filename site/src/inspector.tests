// Second opinions on a plan, which share nothing with the search for flaws.
import ./distance
import ./grid { Grid, side }
import ./narrow { Limit }
import ./patches { Cell }
import ./plan { Material, Plan }
import ./shapes

// Returns the cells that are plainly too fine: those that can't be reached from any place that's
// even nearly as wide as the limit, by a short walk over their own material.
pub fn stranded_cells(plan: Plan, limit: Limit) -> List<Cell> {
  Material.all.flat_map(material => stranded_in(material, plan, limit))
}

// The walk needn't start from a cell that's this far in, since all of its neighbors have room too.
const far: u16 = 36

fn stranded_in(material: Material, plan: Plan, limit: Limit) -> List<Cell> {
  // A place is nearly as wide as the limit if it has room for a disc that's two cells less.
  radius = (limit - 3) / 2
  to_other = distance.to_nearest(Grid.filled_by((x, y) => plan.at(x, y) != material), far)
  var is_reached = Grid.filled_by((x, y) => to_other.at(x, y) > radius * radius)
  var front = cells_where((x, y) => is_reached.at(x, y) and to_other.at(x, y) < far)
  for _ in 0..radius + limit {
    var next = List<Cell>()
    for cell in front {
      for y in max(cell.y - 1, 0)..=min(cell.y + 1, side - 1) {
        for x in max(cell.x - 1, 0)..=min(cell.x + 1, side - 1) {
          if plan.at(x, y) != material or is_reached.at(x, y) { continue }
          is_reached.set(x, y, true)
          next.push(Cell { x, y })
        }
      }
    }

    front = next
  }

  cells_where((x, y) => plan.at(x, y) == material and not is_reached.at(x, y))
}

fn cells_where(is_wanted: fn(Int, Int) -> Bool) -> List<Cell> {
  var found = List<Cell>()
  for y in 0..side {
    for x in 0..side {
      if is_wanted(x, y) { found.push(Cell { x, y }) }
    }
  }

  found
}

test "a pinhole, a pin and the far end of a hairline are stranded, and corners aren't" {
  var made = shapes.boxes([(100, 100, 40, 40), (140, 120, 9, 1), (200, 200, 3, 1)])
  made.set(110, 110, :wood)
  expect stranded_cells(made, 7).map(it => (it.x, it.y))
    == [(110, 110), (148, 120), (200, 200), (201, 200), (202, 200)]
}
