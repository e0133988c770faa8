// Which narrow cells may be flaws. Each section of the border falls on the grid a little
// differently, and a repair has to leave them alike. So a cell is only a suspect if it's narrow in
// every section, or is part of a speck.
import ./blank { Blank }
import ./grid { Grid }
import ./harm { is_narrow_floor, is_narrow_throughout, is_speck }
import ./narrow { Limit, marks_narrow_cells }
import ./patches { Cell }
import ./plan { Material, Plan }
import ./sections { twins_of }

pub spec fn are_suspects(marked: Grid<Bool>, plan: Plan, blank: Blank, limit: Limit) -> Bool {
  (every cell: Cell {
    if marked.at(cell.x, cell.y) {
      is_narrow_floor(cell, plan, blank, limit)
    } else {
      not is_narrow_throughout(cell, plan, blank, limit)
    }
  })
    and every cells: List<Cell> {
      if is_speck(cells, plan, blank, limit) {
        every cell in cells { marked.at(cell.x, cell.y) }
      }
    }
}

pub fn among(is_narrow: Grid<Bool>, plan: Plan, blank: Blank, limit: Limit) -> Grid<Bool> {
  proved require marks_narrow_cells(is_narrow, plan, limit)
  claim are_suspects(result, plan, blank, limit)

  is_in_speck = specks(is_narrow, plan, limit)
  Grid.filled_by((x, y) => {
    cell = Cell { x, y }
    is_narrow.at(x, y)
      and blank.zones.at(x, y) is not none
      and (is_in_speck.at(x, y)
        or twins_of(cell, blank.repeats).all(twin => is_narrow_too(twin, cell, is_narrow, plan)))
  })
}

// A speck is at least this many cells short of the limit, so the grid can't be to blame for it.
const speck_margin = 2

// Marks the narrow patches that are that short, and stand alone.
fn specks(is_narrow: Grid<Bool>, plan: Plan, limit: Limit) -> Grid<Bool> {
  proved require marks_narrow_cells(is_narrow, plan, limit)
  claim every cells: List<Cell>, blank: Blank {
    if is_speck(cells, plan, blank, limit) {
      every cell in cells { result.at(cell.x, cell.y) }
    }
  }

  parts = patches.among(is_narrow, plan)
  prove every cells: List<Cell>, blank: Blank {
    if is_speck(cells, plan, blank, limit) {
      every patch in parts {
        every cell in cells {
          if patch.cells.has(cell) {
            patch.stands_alone(is_narrow, plan) and not patch.is_longer_than(limit - speck_margin)
          }
        }
      }
    }
  } by {
    harm.an_island_stands_alone(cells, parts, is_narrow, plan)
  }

  longest = limit - speck_margin
  patches.cells_in(
    parts.filter(it => it.stands_alone(is_narrow, plan) and not it.is_longer_than(longest))
  )
}

// A twin may be a cell off, and a part that's thinner than a cell may be missing from its section.
fn is_narrow_too(twin: Cell, cell: Cell, is_narrow: Grid<Bool>, plan: Plan) -> Bool {
  spec own = plan.at(cell.x, cell.y)
  claim if plan.at(twin.x, twin.y) == own and is_narrow.at(twin.x, twin.y) { result }
  claim result or any near: Cell {
    twin.touches(near) and is_broad_in(own, near, is_narrow, plan)
  }

  material = plan.at(cell.x, cell.y)

  // Here the coin only just fits in the twin's section. Paring this cell would leave a pin or a
  // pinhole in the others, which that coin would then excuse.
  if is_broad_in(material, twin, is_narrow, plan)
      and not cell.is_at_or_around(near => near.is_near_unmarked(is_narrow, material, plan)) {
    return false
  }

  twin.is_near_marked(is_narrow, material, plan)
    or not twin.is_near_unmarked(is_narrow, material, plan)
}

fn is_broad_in(material: Material, cell: Cell, is_narrow: Grid<Bool>, plan: Plan) -> Bool {
  plan.at(cell.x, cell.y) == material and not is_narrow.at(cell.x, cell.y)
}
