// What it means for a part of the plan to be narrower than the limit. Picture a coin as wide as the
// limit. A cell is broad if the coin can cover it while lying on that cell's material alone.
import ./distance { squared_distance }
import ./grid { Coordinate, Grid, cells_across }
import ./patches { Cell, Patch }
import ./plan { Material, Plan }

pub const lowest_limit = 5
pub const highest_limit = 11
pub const limit_step = 2

// The coin's width in cells. It's odd, since the coin is centered on a cell.
pub type Limit = Int where lowest_limit <= it <= highest_limit and it % 2 == 1

pub spec fn is_broad(plan: Plan, limit: Limit, x: Coordinate, y: Coordinate) -> Bool {
  can_cover(plan, plan.at(x, y), limit, x, y)
}

pub spec fn can_cover(plan: Plan, material: Material, limit: Limit, x: Int, y: Int) -> Bool {
  any coin_x: Coordinate, coin_y: Coordinate {
    is_under_coin(limit, squared_distance(x, y, coin_x, coin_y))
      and coin_fits(plan, material, limit, coin_x, coin_y)
  }
}

pub spec fn coin_fits(
  plan: Plan,
  material: Material,
  limit: Limit,
  coin_x: Int,
  coin_y: Int,
) -> Bool {
  every x: Coordinate, y: Coordinate {
    if is_under_coin(limit, squared_distance(coin_x, coin_y, x, y)) { plan.at(x, y) == material }
  }
}

// The coin is a whole limit across along a row or a column, and a little less on a slant. If it
// were any fuller, it wouldn't fit in a slanting line that's as wide as the limit. Even so, it
// misses some cells of such a line's jagged sides and round ends, and the search allows for those.
pub spec fn is_under_coin(limit: Limit, squared_from_center: Int) -> Bool {
  claim if result { 4 * squared_from_center < limit * limit }

  4 * (squared_from_center - 1) <= (limit - 1) * (limit - 1)
}

pub spec fn marks_narrow_cells(is_narrow: Grid<Bool>, plan: Plan, limit: Limit) -> Bool {
  every x: Coordinate, y: Coordinate { is_narrow.at(x, y) == not is_broad(plan, limit, x, y) }
}

pub fn narrow_cells(plan: Plan, limit: Limit) -> Grid<Bool> {
  claim every x: Coordinate, y: Coordinate { result.at(x, y) == not is_broad(plan, limit, x, y) }

  wood = coverable(plan, :wood, limit)
  groove = coverable(plan, :groove, limit)
  Grid.filled_by((x, y) => not if plan.at(x, y) == :wood { wood.at(x, y) } else { groove.at(x, y) })
}

fn coverable(plan: Plan, material: Material, limit: Limit) -> Grid<Bool> {
  claim every x: Coordinate, y: Coordinate {
    result.at(x, y) == can_cover(plan, material, limit, x, y)
  }

  under_coins(resting_places(plan, material, limit), limit)
}

// The cells where a coin can be centered and lie on this material alone.
fn resting_places(plan: Plan, material: Material, limit: Limit) -> Grid<Bool> {
  claim every x: Coordinate, y: Coordinate {
    result.at(x, y) == coin_fits(plan, material, limit, x, y)
  }

  blocked = under_coins(Grid.filled_by((x, y) => plan.at(x, y) != material), limit)
  Grid.filled_by((x, y) => not blocked.at(x, y))
}

// The cells that are covered if a coin is put on each of these centers.
fn under_coins(centers: Grid<Bool>, limit: Limit) -> Grid<Bool> {
  claim every x: Coordinate, y: Coordinate {
    result.at(x, y) == any coin_x: Coordinate, coin_y: Coordinate {
      centers.at(coin_x, coin_y) and is_under_coin(limit, squared_distance(x, y, coin_x, coin_y))
    }
  }

  beyond_edge = u16((limit - 1) * (limit - 1) / 4 + 2)
  to_center = distance.to_nearest(centers, beyond_edge)
  Grid.filled_by((x, y) => to_center.at(x, y) < beyond_edge)
}

// A rind lies within this many cells of one coin.
const rind_depth = 4

pub fn is_rind(patch: Patch, plan: Plan, limit: Limit) -> Bool {
  claim if result {
    any center: Cell {
      coin_fits(plan, patch.material, limit, center.x, center.y) and every cell in patch.cells {
        4 * squared_distance(center.x, center.y, cell.x, cell.y)
          <= (limit + 2 * rind_depth) * (limit + 2 * rind_depth)
      }
    }
  }

  (first, width, reach) = (patch.cells[0], limit + 2 * rind_depth, limit / 2 + rind_depth)
  for y in max(first.y - reach, 0)..=min(first.y + reach, cells_across - 1) {
    for x in max(first.x - reach, 0)..=min(first.x + reach, cells_across - 1) {
      center = Cell { x, y }
      if patch.cells.all(it => 4 * center.squared_span(it) <= width * width)
          and can_rest(plan, patch.material, limit, center) {
        return true
      }
    }
  }

  false
}

// Whether a coin that's centered here lies on this material alone.
fn can_rest(plan: Plan, material: Material, limit: Limit, center: Cell) -> Bool {
  claim result == coin_fits(plan, material, limit, center.x, center.y)

  for y in max(center.y - limit / 2, 0)..min(center.y + limit / 2 + 1, cells_across) {
    invariant every column: Coordinate, row: Coordinate {
      row >= y
        or not is_under_coin(limit, squared_distance(center.x, center.y, column, row))
        or plan.at(column, row) == material
    }

    for x in max(center.x - limit / 2, 0)..min(center.x + limit / 2 + 1, cells_across) {
      invariant every column: Coordinate, row: Coordinate {
        (row, column) >= (y, x)
          or not is_under_coin(limit, squared_distance(center.x, center.y, column, row))
          or plan.at(column, row) == material
      }

      is_under = 4 * (center.squared_span(Cell { x, y }) - 1) <= (limit - 1) * (limit - 1)
      if is_under and plan.at(x, y) != material { return false }
    }
  }

  true
}
