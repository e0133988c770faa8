// Groups cells into patches, whose cells touch each other and are all of one material.
import ./grid { Coordinate, Grid }
import ./plan { Material, Plan }
import ./vector { Vector }

pub data Cell { x: Coordinate, y: Coordinate }

pub fn Cell.center(self) -> Vector { grid.center_of(@x, @y) }

// The square of the distance between two cells' centers.
pub fn Cell.squared_span(self, other: Cell) -> Int {
  (@x - other.x) * (@x - other.x) + (@y - other.y) * (@y - other.y)
}

pub const sides = [(-1, 0), (1, 0), (0, -1), (0, 1)]
const sides_and_corners = [(-1, 0), (1, 0), (0, -1), (0, 1), (-1, -1), (1, -1), (-1, 1), (1, 1)]

pub fn Cell.moved(self, step: (Int, Int)) -> Cell? {
  Cell { x: try Coordinate.of(@x + step.0), y: try Coordinate.of(@y + step.1) }
}

pub fn Cell.is_beside(self, is_wanted: fn(Cell) -> Bool) -> Bool {
  sides.any(step => @moved(step) is some(next) and is_wanted(next))
}

pub fn Cell.is_at_or_around(self, is_wanted: fn(Cell) -> Bool) -> Bool {
  is_wanted(self) or sides_and_corners.any(step => @moved(step) is some(next) and is_wanted(next))
}

// Whether this cell, or one that touches it, is marked and is of this material.
pub fn Cell.is_near(self, marked: Grid<Bool>, material: Material, plan: Plan) -> Bool {
  @is_at_or_around(near => marked.at(near.x, near.y) and plan.at(near.x, near.y) == material)
}

pub data Patch { material: Material, cells: List<Cell> } where cells.size > 0

pub fn among(take chosen: Grid<Bool>, plan: Plan) -> List<Patch> {
  claim every it: Cell {
    if (old chosen).at(it.x, it.y) { not result.is_empty() }
  }

  var found = List<Patch>()
  for y in 0..grid.side {
    for x in 0..grid.side {
      invariant if found.is_empty() {
        identical(chosen, old chosen)
          and every it: Cell { (it.y, it.x) >= (y, x) or not chosen.at(it.x, it.y) }
      }

      if chosen.at(x, y) { found.push(take_patch(edit chosen, plan, Cell { x, y })) }
    }
  }

  found
}

fn take_patch(edit remaining: Grid<Bool>, plan: Plan, start: Cell) -> Patch {
  material = plan.at(start.x, start.y)
  remaining.set(start.x, start.y, false)
  var cells: List<Cell> = [start]
  var visited = 0
  while visited < cells.size {
    for step in sides_and_corners {
      next = cells[visited].moved(step) else continue
      if not remaining.at(next.x, next.y) or plan.at(next.x, next.y) != material { continue }
      remaining.set(next.x, next.y, false)
      cells.push(next)
    }

    visited += 1
  }

  Patch { material, cells }
}

// Whether the patch is more than this many cells from end to end.
pub fn Patch.is_longer_than(self, length: Int) -> Bool {
  @cells.any(a => @cells.any(b => a.squared_span(b) > (length - 1) * (length - 1)))
}

pub fn cells_in(patches: [Patch]) -> Grid<Bool> {
  claim patches.is_empty() == every it: Cell { not result.at(it.x, it.y) }

  var is_in = Grid.filled(false)
  for patch in patches {
    for cell in patch.cells { is_in.set(cell.x, cell.y, true) }
  }

  is_in
}

pub fn Patch.overlaps(self, marked: Grid<Bool>) -> Bool { @cells.any(it => marked.at(it.x, it.y)) }

// Whether a patch of marked cells is joined to nothing else of its material.
pub fn Patch.stands_alone(self, marked: Grid<Bool>, plan: Plan) -> Bool {
  not @cells.any(cell => {
    cell.is_beside(next => plan.at(next.x, next.y) == @material and not marked.at(next.x, next.y))
  })
}

// The cells that touch the other material.
pub fn Patch.edge(self, plan: Plan) -> List<Cell> {
  @cells.filter(cell => cell.is_beside(next => plan.at(next.x, next.y) != @material))
}
