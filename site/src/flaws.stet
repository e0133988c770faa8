// Finds the slivers of wood that would chip, and the grooves that are too fine for dough.
import math { tau }
import ./blank { Blank, Zone }
import ./border { Repeats }
import ./grid { Grid, coordinate_of }
import ./narrow { Limit }
import ./patches { Cell, Patch }
import ./plan { Material, Plan }
import ./vector { Vector }
import ./walls { has_thin_wall }

// A flaw of wood is a sliver, and a flaw of groove is a fine groove.
pub data Kind { material: Material, zone: Zone }

pub const kinds: List<Kind> =
  Material.all.flat_map(material => Zone.all.map(zone => Kind { material, zone }))

pub fn kind_of(flaw: Patch) -> Kind {
  Kind { material: flaw.material, zone: blank.zone_near(flaw.cells[0].center()) }
}

// The very tip of any corner is narrow, and does no harm. So a narrow patch is only a flaw if it's
// longer than the limit, or is joined to nothing else of its material.
//
// Each copy of the border falls on the grid a little differently, and a repair has to leave them
// alike. So a cell is flawed if it's narrow in every copy, and harmful in any.
pub fn find(plan: Plan, blank: Blank, limit: Limit) -> List<Patch> {
  claim if result.is_empty() { not has_thin_wall(plan, limit) }

  is_narrow = narrow.narrow_cells(plan, limit)
  is_suspect = Grid.filled_by((x, y) => {
    is_narrow.at(x, y)
      and blank.zones.at(x, y) is not none
      and copies(Cell { x, y }, blank.repeats)
        .all(twin => is_near(twin, is_narrow, plan.at(x, y), plan))
  })

  suspects = patches.among(is_suspect, plan)
  harmful = suspects.filter(it => it.length() > F64(limit) or stands_alone(it, plan, is_suspect))
  is_harmful = patches.cells_in(harmful)
  is_flawed = Grid.filled_by((x, y) => {
    is_suspect.at(x, y)
      and copies(Cell { x, y }, blank.repeats)
        .any(twin => is_near(twin, is_harmful, plan.at(x, y), plan))
  })

  patches.among(is_flawed, plan)
}

fn stands_alone(patch: Patch, plan: Plan, is_suspect: Grid<Bool>) -> Bool {
  not patch.cells.any(cell => {
    cell.is_beside(
      next => plan.at(next.x, next.y) == patch.material and not is_suspect.at(next.x, next.y)
    )
  })
}

// Whether this cell, or one that touches it, is marked and is of this material.
fn is_near(cell: Cell, marked: Grid<Bool>, material: Material, plan: Plan) -> Bool {
  cell.is_at_or_around(near => marked.at(near.x, near.y) and plan.at(near.x, near.y) == material)
}

// Returns the same place in each section, including this one. The emblem has just the one.
fn copies(cell: Cell, repeats: Repeats) -> List<Cell> {
  if blank.zone_near(cell.center()) == :emblem { return [cell] }
  (angle, radius) = (cell.center().angle(), cell.center().length())
  List.filled_by(repeats, section => {
    twin = Vector.polar(angle + tau * F64(section) / F64(repeats), radius)
    Cell { x: coordinate_of(twin.x), y: coordinate_of(twin.y) }
  })
}
