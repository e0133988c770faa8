// A wall is wood with a groove on each side. So is the tip of a corner, but there the groove leads
// straight round from one side to the other. A wall has no such short way round.
import ./distance { squared_distance }
import ./narrow { Limit }
import ./patches { Cell }
import ./plan { Plan }

pub spec fn has_thin_wall(plan: Plan, limit: Limit) -> Bool {
  any a: Cell, b: Cell { is_thin_wall(plan, limit, a, b) }
}

// Whether these are cells of groove with half the limit or less between them, and no short way
// round.
spec fn is_thin_wall(plan: Plan, limit: Limit, a: Cell, b: Cell) -> Bool {
  plan.at(a.x, a.y) == :groove
    and plan.at(b.x, b.y) == :groove
    and are_close(a, b, limit)
    and not has_short_way(plan, a, b)
}

// Two cells' centers are a cell further apart than their edges are.
spec fn are_close(a: Cell, b: Cell, limit: Limit) -> Bool {
  4 * squared_distance(a.x, a.y, b.x, b.y) <= (limit + 2) * (limit + 2)
}

// A short way may stray as far as the cells are apart, and come back. It gets two cells more, since
// the grid draws a sharp tip out.
pub spec fn has_short_way(plan: Plan, a: Cell, b: Cell) -> Bool {
  (across, down) = ((a.x - b.x).abs(), (a.y - b.y).abs())
  has_way(plan, a, b, across + down + 2 * (max(across, down) + 2))
}

// Whether a groove leads from a to b in at most this many steps, none of them diagonal.
spec fn has_way(plan: Plan, a: Cell, b: Cell, steps: Int) -> Bool {
  if steps < 0 or plan.at(b.x, b.y) == :wood { return false }
  a == b or any last: Cell { are_neighbors(last, b) and has_way(plan, a, last, steps - 1) }
}

spec fn are_neighbors(a: Cell, b: Cell) -> Bool { (a.x - b.x).abs() + (a.y - b.y).abs() == 1 }
