// Finds the slivers of wood that would chip, and the grooves that are too fine for dough.
import math { tau }
import ./blank { Blank, Zone }
import ./border { Repeats }
import ./grid { Grid, coordinate_of }
import ./narrow { Limit }
import ./patches { Cell, Patch }
import ./plan { Material, Plan }
import ./vector { Vector }

// A flaw of wood is a sliver, and a flaw of groove is a fine groove.
pub data Kind { material: Material, zone: Zone }

pub const kinds: List<Kind> =
  Material.all.flat_map(material => Zone.all.map(zone => Kind { material, zone }))

pub fn kind_of(flaw: Patch) -> Kind {
  Kind { material: flaw.material, zone: blank.zone_near(flaw.cells[0].center()) }
}

// The very tip of any corner is narrow, and does no harm. So a narrow patch is only a flaw if it's
// longer than the limit, or is joined to nothing else of its material.
pub fn find(plan: Plan, blank: Blank, limit: Limit) -> List<Patch> {
  is_narrow = narrow.narrow_cells(plan, limit)
  is_suspect = Grid.filled_by((x, y) => {
    blank.zones.at(x, y) is not none
      and is_narrow_in_every_copy(Cell { x, y }, plan, is_narrow, blank.repeats)
  })

  suspects = patches.among(is_suspect, plan)
  harmful = suspects.filter(it => it.length() > F64(limit) or stands_alone(it, plan, is_suspect))
  is_flawed = patches.cells_in(harmful)
  suspects.filter(patch => has_flawed_copy(patch, is_flawed, blank.repeats))
}

fn stands_alone(patch: Patch, plan: Plan, is_suspect: Grid<Bool>) -> Bool {
  not patch.cells.any(cell => {
    cell.is_beside(
      next => plan.at(next.x, next.y) == patch.material and not is_suspect.at(next.x, next.y)
    )
  })
}

// Each copy of the border falls on the grid a little differently, and a repair has to leave them
// alike. So a cell is only narrow if its copies are, and a patch is a flaw if any copy of it is.
fn is_narrow_in_every_copy(
  cell: Cell,
  plan: Plan,
  is_narrow: Grid<Bool>,
  repeats: Repeats,
) -> Bool {
  material = plan.at(cell.x, cell.y)
  is_narrow.at(cell.x, cell.y) and copies(cell, repeats).all(twin => {
    twin.is_at_or_around(
      near => is_narrow.at(near.x, near.y) and plan.at(near.x, near.y) == material
    )
  })
}

fn has_flawed_copy(patch: Patch, is_flawed: Grid<Bool>, repeats: Repeats) -> Bool {
  patch.cells.any(cell => copies(cell, repeats).any(twin => is_flawed.at(twin.x, twin.y)))
}

// Returns the same place in each section, including this one. The emblem has just the one.
fn copies(cell: Cell, repeats: Repeats) -> List<Cell> {
  if blank.zone_near(cell.center()) == :emblem { return [cell] }
  (angle, radius) = (cell.center().angle(), cell.center().length())
  List.filled_by(repeats, section => {
    twin = Vector.polar(angle + tau * F64(section) / F64(repeats), radius)
    Cell { x: coordinate_of(twin.x), y: coordinate_of(twin.y) }
  })
}
