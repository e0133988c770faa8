// What has to be marked as a flaw, besides thin walls, and what may be. This is only for claims,
// and says nothing of how the search goes about it.
import ./blank { Blank }
import ./distance { squared_distance }
import ./grid { Grid }
import ./narrow { Limit, coin_fits, is_broad }
import ./patches { Cell, Patch, spans_more_than }
import ./plan { Plan }
import ./sections { twins_of }
import ./walls { is_thin_wall, is_wood_between }

part lemmas/harm

pub spec fn is_weak_part(cells: [Cell], plan: Plan, blank: Blank, limit: Limit) -> Bool {
  is_long_strand(cells, plan, blank, limit)
    or is_narrow_island(cells, plan, blank, limit)
    or is_speck(cells, plan, blank, limit)
}

// A sliver or a fine groove whose ends are further apart than the limit.
pub spec fn is_long_strand(cells: [Cell], plan: Plan, blank: Blank, limit: Limit) -> Bool {
  is_chain(cells, plan)
    and (every cell in cells { is_narrow_throughout(cell, plan, blank, limit) })
    and spans_more_than(limit, cells[0], cells[cells.size - 1])
    and (spans_more_than(limit + 2, cells[0], cells[cells.size - 1])
      or not is_around_a_coin(cells, plan, limit))
}

// A pin or a pinhole, of any shape.
pub spec fn is_narrow_island(cells: [Cell], plan: Plan, blank: Blank, limit: Limit) -> Bool {
  is_island(cells, plan) and every cell in cells { is_narrow_throughout(cell, plan, blank, limit) }
}

// A pin or a pinhole that's two cells under the limit, whatever the other sections have.
pub spec fn is_speck(cells: [Cell], plan: Plan, blank: Blank, limit: Limit) -> Bool {
  is_island(cells, plan) and every cell in cells {
    is_narrow_floor(cell, plan, blank, limit)
      and every other in cells { not spans_more_than(limit - 2, cell, other) }
  }
}

// Whether this is wood in a thin wall, or at the same place in another section.
pub spec fn is_pinched(cell: Cell, plan: Plan, blank: Blank, limit: Limit) -> Bool {
  plan.at(cell.x, cell.y) == :wood and any a: Cell, b: Cell, within: Cell {
    is_thin_wall(plan, limit, a, b)
      and is_wood_between(a, b, within, plan)
      and twins_of(within, blank.repeats).has(cell)
  }
}

// Each cell touches the one before it, and is of the same material.
pub spec fn is_chain(cells: [Cell], plan: Plan) -> Bool {
  cells.size > 0
    and every index in 1..cells.size { are_joined(cells[index - 1], cells[index], plan) }
}

// No other cell of the same material touches any of these.
pub spec fn is_island(cells: [Cell], plan: Plan) -> Bool {
  cells.size > 0 and every cell in cells {
    every next: Cell {
      if are_joined(cell, next, plan) { cells.has(next) }
    }
  }
}

pub spec fn are_joined(a: Cell, b: Cell, plan: Plan) -> Bool {
  a.touches(b) and plan.at(a.x, a.y) == plan.at(b.x, b.y)
}

// Whether the cells are all within four cells of one coin that lies on their material.
pub spec fn is_around_a_coin(cells: [Cell], plan: Plan, limit: Limit) -> Bool {
  any center: Cell {
    every cell in cells {
      coin_fits(plan, plan.at(cell.x, cell.y), limit, center.x, center.y)
        and 4 * squared_distance(center.x, center.y, cell.x, cell.y) <= (limit + 8) * (limit + 8)
    }
  }
}

pub spec fn is_narrow_floor(cell: Cell, plan: Plan, blank: Blank, limit: Limit) -> Bool {
  blank.zones.at(cell.x, cell.y) is not none and not is_broad(plan, limit, cell.x, cell.y)
}

// A smaller coin misses a few cells that a larger one covers, so a cell can be narrow at a lower
// limit and broad at this one.
pub spec fn is_ever_narrow(cell: Cell, plan: Plan, blank: Blank, limit: Limit) -> Bool {
  any lower: Limit { lower <= limit and is_narrow_floor(cell, plan, blank, lower) }
}

// In the border, each section has to be narrow at the same place too, or else have no broad part of
// that material within a cell of it.
pub spec fn is_narrow_throughout(cell: Cell, plan: Plan, blank: Blank, limit: Limit) -> Bool {
  material = plan.at(cell.x, cell.y)
  is_narrow_floor(cell, plan, blank, limit)
    and (blank.zones.at(cell.x, cell.y) == :emblem or every twin in twins_of(cell, blank.repeats) {
      (plan.at(twin.x, twin.y) == material and not is_broad(plan, limit, twin.x, twin.y))
        or every near: Cell {
          if twin.touches(near) and plan.at(near.x, near.y) == material {
            not is_broad(plan, limit, near.x, near.y)
          }
        }
    })
}
