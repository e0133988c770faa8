// Finds the slivers of wood that would chip, and the grooves that are too fine for dough.
import math { tau }
import ./blank { Blank, Zone }
import ./border { Repeats }
import ./grid { Grid, coordinate_of }
import ./narrow { Limit }
import ./patches { Patch }
import ./plan { Material, Plan }
import ./vector { Vector }

// A flaw of wood is a sliver, and a flaw of groove is a fine groove.
pub data Kind { material: Material, zone: Zone }

pub const kinds: List<Kind> =
  Material.all.flat_map(material => Zone.all.map(zone => Kind { material, zone }))

pub fn kind_of(flaw: Patch) -> Kind {
  Kind { material: flaw.material, zone: blank.zone_near(flaw.cells[0].center()) }
}

// The very tip of any corner is narrow, and does no harm. So a narrow patch is only a flaw if it's
// longer than the limit, or has nothing broad to hold on to.
pub fn find(plan: Plan, blank: Blank, limit: Limit) -> List<Patch> {
  is_narrow = narrow.narrow_cells(plan, limit)
  suspects = patches.among(
    Grid.filled_by((x, y) => is_narrow.at(x, y) and blank.zones.at(x, y) is not none),
    plan,
  )

  is_flawed = patches.cells_in(
    suspects.filter(patch => patch.length() > F64(limit) or stands_alone(patch, plan, is_narrow))
  )

  suspects.filter(
    patch => is_flawed.at(patch.cells[0].x, patch.cells[0].y)
      or has_flawed_twin(patch, is_flawed, blank.repeats)
  )
}

fn stands_alone(patch: Patch, plan: Plan, is_narrow: Grid<Bool>) -> Bool {
  not patch.cells.any(cell => {
    cell.is_beside(
      next => plan.at(next.x, next.y) == patch.material and not is_narrow.at(next.x, next.y)
    )
  })
}

// Each copy of the border falls on the grid a little differently. If one copy of a patch is a flaw,
// they all count, so that a repair leaves the sections alike.
fn has_flawed_twin(patch: Patch, is_flawed: Grid<Bool>, repeats: Repeats) -> Bool {
  if kind_of(patch).zone != :border { return false }
  patch.cells.any(cell => {
    (angle, radius) = (cell.center().angle(), cell.center().length())
    repeats.any_below(section => {
      twin = Vector.polar(angle + tau * F64(section) / F64(repeats), radius)
      is_flawed.at(coordinate_of(twin.x), coordinate_of(twin.y))
    })
  })
}
