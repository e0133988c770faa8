// A wall is wood with a groove on each side. So is the tip of a corner, but there the groove leads
// straight round from one side to the other. A wall has no such short way round.
import ./distance { squared_distance }
import ./grid { cells_across }
import ./narrow { Limit }
import ./patches { Cell, Patch }
import ./plan { Plan }

part lemmas/walls

pub spec fn has_thin_wall(plan: Plan, limit: Limit) -> Bool {
  any a: Cell, b: Cell { is_thin_wall(plan, limit, a, b) }
}

// Whether these are cells of groove with half the limit or less between them, and no short way
// round.
pub spec fn is_thin_wall(plan: Plan, limit: Limit, a: Cell, b: Cell) -> Bool {
  plan.at(a.x, a.y) == :groove
    and plan.at(b.x, b.y) == :groove
    and are_close(a, b, limit)
    and not has_short_way(plan, a, b)
}

// Two cells' centers are a cell further apart than their edges are.
spec fn are_close(a: Cell, b: Cell, limit: Limit) -> Bool {
  claim if result { (a.x - b.x).abs() <= limit and (a.y - b.y).abs() <= limit }

  4 * squared_distance(a.x, a.y, b.x, b.y) <= (limit + 2) * (limit + 2)
}

// A short way may stray as far as the cells are apart, and come back. It gets two cells more, since
// the grid draws a sharp tip out.
spec fn has_short_way(plan: Plan, a: Cell, b: Cell) -> Bool {
  (across, down) = ((a.x - b.x).abs(), (a.y - b.y).abs())
  has_way(plan, a, b, across + down + 2 * (max(across, down) + 2))
}

// Whether a groove leads from a to b in at most this many steps, none of them diagonal.
spec fn has_way(plan: Plan, a: Cell, b: Cell, steps: Int) -> Bool {
  if steps < 0 or plan.at(b.x, b.y) == :wood { return false }
  a == b or any last: Cell { are_neighbors(last, b) and has_way(plan, a, last, steps - 1) }
}

spec fn are_neighbors(a: Cell, b: Cell) -> Bool { (a.x - b.x).abs() + (a.y - b.y).abs() == 1 }

// A straight line between two cells of groove that face each other, and the wood that it crosses.
pub data Crossing { from: Cell, to: Cell, wood: Patch }

pub spec fn Crossing.lies_on(self, plan: Plan) -> Bool {
  @from != @to
    and plan.at(@from.x, @from.y) == :groove
    and plan.at(@to.x, @to.y) == :groove
    and @wood.material == :wood
    and every cell in @wood.cells { is_wood_between(@from, @to, cell, plan) }
}

pub spec fn is_wood_between(a: Cell, b: Cell, cell: Cell, plan: Plan) -> Bool {
  plan.at(cell.x, cell.y) == :wood and is_between(a, b, cell)
}

spec fn is_between(a: Cell, b: Cell, cell: Cell) -> Bool {
  min(a.x, b.x) <= cell.x <= max(a.x, b.x) and min(a.y, b.y) <= cell.y <= max(a.y, b.y)
}

pub spec fn spans_thin_wall(found: [Crossing], plan: Plan, limit: Limit) -> Bool {
  any it in found { is_thin_wall(plan, limit, it.from, it.to) }
}

// Returns the crossings whose wood is thinner than the limit, at every angle.
pub fn crossings(plan: Plan, limit: Limit) -> List<Crossing> {
  claim if has_thin_wall(plan, limit) { spans_thin_wall(result, plan, limit) }
  claim every it in result { it.lies_on(plan) }

  var found = List<Crossing>()
  for y in 0..cells_across {
    invariant spans_thin_wall(found, plan, limit)
      or every a: Cell, b: Cell { a.y >= y or not is_thinnest_place(plan, limit, a, b) }

    for x in 0..cells_across {
      invariant spans_thin_wall(found, plan, limit) or every a: Cell, b: Cell {
        (a.y, a.x) >= (y, x) or not is_thinnest_place(plan, limit, a, b)
      }

      from = Cell { x, y }
      if plan.at(x, y) == :groove and from.is_beside(next => plan.at(next.x, next.y) == :wood) {
        found.append(crossings_from(from, plan, limit))
      }
    }
  }

  proof a_wall_has_a_thinnest_place(plan, limit)
  found
}

// Each crossing is found from its upper end, or its left end if it's level.
fn crossings_from(from: Cell, plan: Plan, limit: Limit) -> List<Crossing> {
  claim every it in result { it.lies_on(plan) }
  claim every to: Cell {
    if is_thinnest_place(plan, limit, from, to) { spans_thin_wall(result, plan, limit) }
  }

  var found = List<Crossing>()
  for y in from.y..=min(from.y + limit, cells_across - 1) {
    invariant spans_thin_wall(found, plan, limit)
      or every b: Cell { b.y >= y or not is_thinnest_place(plan, limit, from, b) }

    for x in max(from.x - limit, 0)..=min(from.x + limit, cells_across - 1) {
      invariant spans_thin_wall(found, plan, limit) or every b: Cell {
        (b.y, b.x) >= (y, x) or not is_thinnest_place(plan, limit, from, b)
      }

      to = Cell { x, y }
      if (y == from.y and x <= from.x) or from.squared_span(to) > limit * limit { continue }
      if faces(to, from, plan) and faces(from, to, plan) {
        found.push(Crossing { from, to, wood: wood_between(from, to, plan) })
      }
    }
  }

  found
}

// Whether this cell is groove, and every step from it toward the other is onto wood.
fn faces(cell: Cell, other: Cell, plan: Plan) -> Bool {
  plan.at(cell.x, cell.y) == :groove
    and (cell.x == other.x or plan.at(toward(cell.x, other.x), cell.y) == :wood)
    and (cell.y == other.y or plan.at(cell.x, toward(cell.y, other.y)) == :wood)
}

fn toward(from: Int, to: Int) -> Int { from + (to - from).clamp(-1, 1) }

// The line takes no diagonal steps, so that cutting its wood away joins the grooves.
fn wood_between(from: Cell, to: Cell, plan: Plan) -> Patch {
  claim result.material == :wood
  claim every cell in result.cells { is_wood_between(from, to, cell, plan) }

  var wood = List<Cell>(), cell = from
  while cell != to {
    invariant is_between(from, to, cell)
      and every it in wood { is_wood_between(from, to, it, plan) }

    (across, down) = ((to.x - cell.x).abs(), (to.y - cell.y).abs())
    if (2 * across - 1) * (to.y - from.y).abs() > (2 * down - 1) * (to.x - from.x).abs() {
      cell.x = toward(cell.x, to.x)
    } else {
      cell.y = toward(cell.y, to.y)
    }

    if plan.at(cell.x, cell.y) == :wood { wood.push(cell) }
  }

  Patch { material: :wood, cells: wood }
}

pub fn Crossing.is_thin(self, limit: Limit) -> Bool {
  claim result == are_close(@from, @to, limit)

  4 * @from.squared_span(@to) <= (limit + 2) * (limit + 2)
}

// The grid draws a sharp tip out by up to this many cells.
const tip_slack = 2

// The way round a tip may go out as far as the crossing is long, and back. Thicker wood gets more
// room, or it would be taken for a wall well inside a sharp corner.
pub fn Crossing.is_wall(self, plan: Plan, limit: Limit) -> Bool {
  claim if is_thin_wall(plan, limit, @from, @to) { result }
  claim if result and @lies_on(plan) and are_close(@from, @to, limit) {
    is_thin_wall(plan, limit, @from, @to)
  }

  span = max((@to.x - @from.x).abs(), (@to.y - @from.y).abs())
  way_out = span + if @is_thin(limit) { tip_slack } else { limit }
  not can_walk(@from, @to, steps_apart(@from, @to) + 2 * way_out, plan)
}

fn can_walk(from: Cell, to: Cell, steps: Int, plan: Plan) -> Bool {
  require plan.at(from.x, from.y) == :groove and steps >= 0
  claim if result { has_way(plan, from, to, steps) }
  claim if from != to and has_way(plan, from, to, steps) { result }

  var seen = Set.of([from])
  var front: List<Cell> = [from]
  for taken in 1..steps + 1 {
    invariant every it in front { has_way(plan, from, it, taken - 1) }
    invariant seen.has(from) and (from == to or not seen.has(to))
    invariant every it: Cell {
      if seen.has(it) {
        front.has(it) or has_seen_around(it, seen, plan, to, steps - taken)
      }
    }

    spec before = seen
    var reached = List<Cell>()
    for done, cell in front {
      invariant every it: Cell { seen.has(it) == (before.has(it) or reached.has(it)) }

      for index, step in patches.neighbor_steps {
        invariant every it in front[..done] { has_seen_around(it, seen, plan, to, steps - taken) }
        invariant every earlier in 0..index {
          if cell.moved(patches.neighbor_steps[earlier]) is some(it) {
            is_dealt_with(it, seen, plan, to, steps - taken)
          }
        }

        next = cell.moved(step) else continue
        if plan.at(next.x, next.y) == :wood or taken + steps_apart(next, to) > steps { continue }
        proof spare_steps_do_no_harm(plan, from, next, taken, steps - taken)
        if next == to { return true }
        if not seen.has(next) { reached.push(next) }
        seen.add(next)
      }

      prove has_seen_around(cell, seen, plan, to, steps - taken) by {
        each_neighbor_is_a_step_away(cell)
      }
    }

    proof one_step_further(before, seen, plan, from, to, taken, steps)
    front = reached
  }

  false
}

fn steps_apart(a: Cell, b: Cell) -> Int { (a.x - b.x).abs() + (a.y - b.y).abs() }
