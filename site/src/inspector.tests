// Second opinions on a plan, which share nothing with the search for flaws.
import math { tau }
import ./blank { Blank }
import ./distance
import ./grid { Grid, cells_across, coordinate_of }
import ./narrow { Limit }
import ./patches { Cell }
import ./plan { Material, Plan }
import ./shapes { cut_line }
import ./vector { Vector }

// Returns the cells that are plainly too fine: those that can't be reached from any place that's
// even nearly as wide as the limit, by a short walk over their own material.
pub fn stranded_cells(plan: Plan, limit: Limit) -> List<Cell> {
  Material.all.flat_map(material => stranded_in(material, plan, limit))
}

fn stranded_in(material: Material, plan: Plan, limit: Limit) -> List<Cell> {
  // A place is nearly as wide as the limit if it has room for a disc that's two cells less.
  radius = (limit - 3) / 2
  to_other = distances_to(material.opposite(), plan)
  var is_reached = Grid.filled_by((x, y) => to_other.at(x, y) > radius * radius)
  var front = cells_where((x, y) => is_reached.at(x, y) and to_other.at(x, y) < far)
  for _ in 0..radius + limit {
    var next = List<Cell>()
    for cell in front {
      for y in max(cell.y - 1, 0)..=min(cell.y + 1, cells_across - 1) {
        for x in max(cell.x - 1, 0)..=min(cell.x + 1, cells_across - 1) {
          if plan.at(x, y) != material or is_reached.at(x, y) { continue }
          is_reached.set(x, y, true)
          next.push(Cell { x, y })
        }
      }
    }

    front = next
  }

  cells_where((x, y) => plan.at(x, y) == material and not is_reached.at(x, y))
}

// Returns the cells of the border whose material, in some other section, is three cells or more
// from the same place.
pub fn misplaced_cells(plan: Plan, blank: Blank) -> List<Cell> {
  to_material = Material.all.map(material => distances_to(material, plan))
  turns = List.filled_by(blank.repeats, section => turn_of(section, blank))
  cells_where((x, y) => {
    blank.zones.at(x, y) == :border and turns.any(turn => {
      twin = turned(Cell { x, y }, turn)
      to_material[Int(plan.at(x, y))].at(twin.x, twin.y) >= 9
    })
  })
}

// Whether each piece of wood or groove in the border lands on just one piece when it's turned by a
// section. Joining two marks in only some sections either merges two grooves there, or closes a
// loop that cuts a piece of wood in two, so it fails this however little it changes.
pub fn has_like_pieces(plan: Plan, blank: Blank) -> Bool {
  (piece_at, turn) = (pieces(plan), turn_of(1, blank))
  var lands_on = Map<Int, Int>()
  for material in Material.all {
    to_other = distances_to(material.opposite(), plan)
    for cell in cells_where((x, y) => blank.zones.at(x, y) != :emblem and to_other.at(x, y) >= 8) {
      twin = turned(cell, turn)
      if plan.at(twin.x, twin.y) != material { continue }
      landed = piece_at.at(twin.x, twin.y)
      if lands_on.get_or_insert(piece_at.at(cell.x, cell.y), landed) != landed { return false }
    }
  }

  true
}

// Numbers the pieces from 1. Dough can't pass between two cells of wood whose corners touch.
fn pieces(plan: Plan) -> Grid<Int> {
  var piece_at = Grid.filled(0)
  for index in 0..cells_across * cells_across {
    if piece_at.at(index % cells_across, index / cells_across) > 0 { continue }
    material = plan.at(index % cells_across, index / cells_across)
    var waiting: List<(Int, Int)> = [(index % cells_across, index / cells_across)]
    while waiting.pop() is some((x, y)) {
      if not (0 <= x < cells_across and 0 <= y < cells_across) { continue }
      if plan.at(x, y) != material or piece_at.at(x, y) > 0 { continue }
      piece_at.set(x, y, index + 1)
      waiting.extend([(x - 1, y), (x + 1, y), (x, y - 1), (x, y + 1)])
      if material == :wood {
        waiting.extend([(x - 1, y - 1), (x + 1, y - 1), (x - 1, y + 1), (x + 1, y + 1)])
      }
    }
  }

  piece_at
}

// A turn is given by its cosine and its sine.
fn turn_of(sections: Int, blank: Blank) -> (F64, F64) {
  angle = tau * F64(sections) / F64(blank.repeats)
  (angle.cos(), angle.sin())
}

fn turned(cell: Cell, turn: (F64, F64)) -> Cell {
  (point, (cos, sin)) = (cell.center(), turn)
  Cell {
    x: coordinate_of(point.x * cos - point.y * sin),
    y: coordinate_of(point.x * sin + point.y * cos),
  }
}

// Squared distances are only measured up to this.
const far: u16 = 36

fn distances_to(material: Material, plan: Plan) -> Grid<u16> {
  distance.to_nearest(Grid.filled_by((x, y) => plan.at(x, y) == material), far)
}

fn cells_where(is_wanted: fn(Int, Int) -> Bool) -> List<Cell> {
  var found = List<Cell>()
  for y in 0..cells_across {
    for x in 0..cells_across {
      if is_wanted(x, y) { found.push(Cell { x, y }) }
    }
  }

  found
}

test "a pinhole, a pin and the far end of a hairline are stranded, and corners aren't" {
  var made = shapes.boxes([(100, 100, 40, 40), (140, 120, 9, 1), (200, 200, 3, 1)])
  made.set(110, 110, :wood)
  expect stranded_cells(made, 7).map(it => (it.x, it.y))
    == [(110, 110), (148, 120), (200, 200), (201, 200), (202, 200)]
}

test "two marks that are joined in one section make it unlike the others" {
  ready = Blank(each(4, 7))
  var made = copy ready.frame
  for y in [-193.0, -207.0] { cut_line(edit made, ready, 11, [Vector { y }]) }
  expect has_like_pieces(made, ready)
  for y in 97..103 { made.set(300, y, :groove) }
  expect not has_like_pieces(made, ready) and misplaced_cells(made, ready) == []
}

test "so does a loop that's closed in one section, and a cell that's out of place" {
  ready = Blank(7)
  var made = copy ready.frame
  for ends in [[-141.0, -194.0], [-208.0, -266.0]] {
    cut_line(edit made, ready, 11, ends.map(y => Vector { y }))
  }

  cut_line(edit made, ready, 11, [Vector { x: 60.0, y: -130.0 }, Vector { x: 120.0, y: -260.0 }])
  expect has_like_pieces(made, ready)
  for y in 96..102 { made.set(300, y, :groove) }
  expect not has_like_pieces(made, ready)
  made.set(330, 100, :groove)
  expect misplaced_cells(made, ready) == [Cell { x: 330, y: 100 }]
}
