// A cell's twins are the cells at the same place in each section of the border.
import math { tau }
import ./blank
import ./border { Repeats }
import ./grid { coordinate_of }
import ./patches { Cell, Patch }
import ./vector { Vector }

// Returns a cell's twins, starting with itself. The emblem has just the one.
pub fn twins_of(cell: Cell, repeats: Repeats) -> List<Cell> {
  claim result.size == if blank.zone_near(cell.center()) == :emblem { 1 } else { repeats }
  claim result[0] == cell

  if blank.zone_near(cell.center()) == :emblem { return [cell] }
  (angle, radius) = (cell.center().angle(), cell.center().length())
  List.filled_by(repeats, section => {
    if section == 0 { return cell }
    twin = Vector.polar(angle + tau * F64(section) / F64(repeats), radius)
    Cell { x: coordinate_of(twin.x), y: coordinate_of(twin.y) }
  })
}

pub fn twins_of_patch(patch: Patch, repeats: Repeats) -> List<Cell> {
  patch.cells.flat_map(cell => twins_of(cell, repeats))
}
