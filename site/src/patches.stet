// Groups cells into patches, whose cells touch each other and are all of one material.
import ./distance { squared_distance }
import ./grid { Coordinate, Grid }
import ./plan { Material, Plan }
import ./vector { Vector }

part lemmas/patches

pub data Cell { x: Coordinate, y: Coordinate }

pub fn Cell.center(self) -> Vector { grid.center_of(@x, @y) }

// The square of the distance between two cells' centers.
pub fn Cell.squared_span(self, other: Cell) -> Int {
  claim result == squared_distance(@x, @y, other.x, other.y)

  (@x - other.x) * (@x - other.x) + (@y - other.y) * (@y - other.y)
}

// Whether two cells share a side or a corner, or are the same.
pub spec fn Cell.touches(self, other: Cell) -> Bool {
  -1 <= @x - other.x <= 1 and -1 <= @y - other.y <= 1
}

pub const neighbor_steps = [(-1, 0), (1, 0), (0, -1), (0, 1)]
const steps_around = [(-1, 0), (1, 0), (0, -1), (0, 1), (-1, -1), (1, -1), (-1, 1), (1, 1)]

pub fn Cell.moved(self, step: (Int, Int)) -> Cell? {
  Cell { x: try Coordinate.of(@x + step.0), y: try Coordinate.of(@y + step.1) }
}

pub fn Cell.is_beside(self, is_wanted: fn(Cell) -> Bool) -> Bool {
  neighbor_steps.any(step => @moved(step) is some(next) and is_wanted(next))
}

pub fn Cell.is_at_or_around(self, is_wanted: fn(Cell) -> Bool) -> Bool {
  is_wanted(self) or steps_around.any(step => @moved(step) is some(next) and is_wanted(next))
}

// Whether this cell, or one that touches it, is marked and is of this material.
pub fn Cell.is_near_marked(self, marked: Grid<Bool>, material: Material, plan: Plan) -> Bool {
  claim result == any near: Cell {
    @touches(near) and marked.at(near.x, near.y) and plan.at(near.x, near.y) == material
  }

  @is_at_or_around(near => marked.at(near.x, near.y) and plan.at(near.x, near.y) == material)
}

// The same, for a cell that isn't marked. If the narrow cells are marked, that's a broad one.
pub fn Cell.is_near_unmarked(self, marked: Grid<Bool>, material: Material, plan: Plan) -> Bool {
  @is_at_or_around(near => plan.at(near.x, near.y) == material and not marked.at(near.x, near.y))
}

pub data Patch { material: Material, cells: List<Cell> } where cells.size > 0

// Whether this is one whole patch of the chosen cells.
pub spec fn Patch.is_whole(self, chosen: Grid<Bool>, plan: Plan) -> Bool {
  @is_among(chosen, plan) and is_joined(@cells) and every cell in @cells {
    every next: Cell {
      if cell.touches(next) and is_chosen(next, @material, chosen, plan) { @cells.has(next) }
    }
  }
}

pub spec fn Patch.is_among(self, chosen: Grid<Bool>, plan: Plan) -> Bool {
  every cell in @cells { is_chosen(cell, @material, chosen, plan) }
}

spec fn is_chosen(cell: Cell, material: Material, chosen: Grid<Bool>, plan: Plan) -> Bool {
  chosen.at(cell.x, cell.y) and plan.at(cell.x, cell.y) == material
}

spec fn is_joined(cells: [Cell]) -> Bool {
  every later in 1..cells.size {
    any earlier in 0..later { cells[earlier].touches(cells[later]) }
  }
}

pub spec fn is_in(patches: [Patch], cell: Cell) -> Bool {
  any patch in patches { patch.cells.has(cell) }
}

pub fn among(take chosen: Grid<Bool>, plan: Plan) -> List<Patch> {
  claim every patch in result { patch.is_whole(old chosen, plan) }
  claim every it: Cell { (old chosen).at(it.x, it.y) == is_in(result, it) }
  claim result.is_empty() == every it: Cell { not (old chosen).at(it.x, it.y) }

  var found = List<Patch>()
  for y in 0..grid.cells_across {
    invariant every it: Cell { it.y >= y or not chosen.at(it.x, it.y) }

    for x in 0..grid.cells_across {
      if not chosen.at(x, y) { continue }
      spec before = chosen
      patch = take_patch(edit chosen, plan, Cell { x, y })
      proof one_more_patch(found, patch, before, chosen, old chosen, plan)
      found.push(patch)
    }
  }

  found
}

fn take_patch(edit remaining: Grid<Bool>, plan: Plan, start: Cell) -> Patch {
  proved require remaining.at(start.x, start.y)
  claim result.is_whole(old remaining, plan) and result.cells.has(start)
  claim is_left(remaining, old remaining, result.cells)

  material = plan.at(start.x, start.y)
  remaining.set(start.x, start.y, false)
  var cells: List<Cell> = [start]
  var visited = 0
  while visited < cells.size {
    for done, step in steps_around {
      invariant is_growing(cells, visited, material, remaining, old remaining, plan)
      invariant every taken in 0..done {
        if cells[visited].moved(steps_around[taken]) is some(it) {
          not is_chosen(it, material, remaining, plan)
        }
      }

      next = cells[visited].moved(step) else continue
      if not remaining.at(next.x, next.y) or plan.at(next.x, next.y) != material { continue }
      remaining.set(next.x, next.y, false)
      cells.push(next)
    }

    prove every it: Cell {
      if cells[visited].touches(it) { not is_chosen(it, material, remaining, plan) }
    } by {
      a_step_leads_to(cells[visited], it)
    }

    visited += 1
  }

  Patch { material, cells }
}

// Two cells' far edges are a cell further apart than their centers are.
pub spec fn spans_more_than(length: Int, a: Cell, b: Cell) -> Bool {
  squared_distance(a.x, a.y, b.x, b.y) > (length - 1) * (length - 1)
}

// Whether the patch is more than this many cells from end to end.
pub fn Patch.is_longer_than(self, length: Int) -> Bool {
  require 0 < length <= grid.cells_across
  claim result == any a in @cells {
    any b in @cells { spans_more_than(length, a, b) }
  }

  @cells.any(a => @cells.any(b => a.squared_span(b) > (length - 1) * (length - 1)))
}

pub fn cells_in(patches: [Patch]) -> Grid<Bool> {
  claim patches.is_empty() == every it: Cell { not result.at(it.x, it.y) }
  claim every it: Cell { result.at(it.x, it.y) == is_in(patches, it) }

  var marked = Grid.filled(false)
  for done, patch in patches {
    for count, cell in patch.cells {
      invariant every it: Cell {
        marked.at(it.x, it.y) == (is_in(patches[..done], it) or patch.cells[..count].has(it))
      }

      marked.set(cell.x, cell.y, true)
    }
  }

  marked
}

pub fn Patch.overlaps(self, marked: Grid<Bool>) -> Bool { @cells.any(it => marked.at(it.x, it.y)) }

// Whether a patch of marked cells is joined to nothing else of its material.
pub fn Patch.stands_alone(self, marked: Grid<Bool>, plan: Plan) -> Bool {
  claim result or any cell in @cells {
    any next: Cell {
      cell.touches(next) and plan.at(next.x, next.y) == @material and not marked.at(next.x, next.y)
    }
  }

  not @cells.any(cell => {
    cell.is_beside(next => plan.at(next.x, next.y) == @material and not marked.at(next.x, next.y))
  })
}

// The cells that touch the other material.
pub fn Patch.edge(self, plan: Plan) -> List<Cell> {
  @cells.filter(cell => cell.is_beside(next => plan.at(next.x, next.y) != @material))
}
