// Finds the slivers of wood that would chip, and the grooves that are too fine for dough.
import ./blank { Blank, Zone }
import ./border { Repeats }
import ./grid { Grid }
import ./narrow { Limit }
import ./patches { Cell, Patch }
import ./plan { Material, Plan }
import ./suspects { copies }
import ./walls { Crossing, has_thin_wall, spans_thin_wall }

// A flaw of wood is a sliver, and a flaw of groove is a fine groove.
pub data Kind { material: Material, zone: Zone }

pub const kinds: List<Kind> =
  Material.all.flat_map(material => Zone.all.map(zone => Kind { material, zone }))

pub fn kind_of(flaw: Patch) -> Kind {
  Kind { material: flaw.material, zone: blank.zone_near(flaw.cells[0].center()) }
}

// Returns a patch for each flaw, to count and to mark. The page calls a mold sound if there are
// none.
pub fn find(plan: Plan, blank: Blank, limit: Limit) -> List<Patch> {
  claim if result.is_empty() { not has_thin_wall(plan, limit) }

  found = survey(plan, blank, limit)
  pinched = found.pinches.map(it => in_every_copy(it.wood, plan, blank.repeats))
  found.narrow + patches.among(patches.cells_in(pinched), plan)
}

// A pinch is a thin wall that a repair may not cut through, since a coin can reach into it, as it
// can between two sharp points.
pub data Survey { narrow: List<Patch>, pinches: List<Crossing> }

pub fn survey(plan: Plan, blank: Blank, limit: Limit) -> Survey {
  crossings = walls.crossings(plan, limit)
  found = narrow_flaws(crossings, plan, blank, limit)
  Survey { pinches: pinches_among(crossings, found, plan, limit), narrow: found }
}

// Returns the thin walls that no flaw accounts for.
fn pinches_among(
  crossings: [Crossing],
  flaws: [Patch],
  plan: Plan,
  limit: Limit,
) -> List<Crossing> {
  claim if flaws.is_empty() and result.is_empty() { not spans_thin_wall(crossings, plan, limit) }

  is_flawed = patches.cells_in(flaws)
  crossings.filter(it => {
    it.is_thin(limit)
      and not it.wood.cells.any(cell => cell.is_at_or_around(near => is_flawed.at(near.x, near.y)))
      and it.is_wall(plan, limit)
  })
}

// The very tip of any corner is narrow, and does no harm. So a narrow patch is only a flaw if it's
// longer than the limit, is joined to nothing else of its material, or has a wall in it.
// In the border, a suspect is flawed if it's harmful in any section.
fn narrow_flaws(crossings: [Crossing], plan: Plan, blank: Blank, limit: Limit) -> List<Patch> {
  is_narrow = narrow.narrow_cells(plan, limit)
  is_suspect = suspects.among(is_narrow, plan, blank, limit)
  parts = patches.among(is_suspect, plan)
  var harmful =
    parts.filter(it => is_too_long(it, plan, limit) or it.stands_alone(is_suspect, plan))
  is_wall = walls_to_cut(crossings, harmful, is_narrow, plan, blank.repeats, limit)
  harmful += parts.filter(it => it.overlaps(is_wall))
  is_harmful = patches.cells_in(harmful)
  is_flawed = Grid.filled_by((x, y) => {
    is_suspect.at(x, y)
      and copies(Cell { x, y }, blank.repeats)
        .any(twin => twin.is_near(is_harmful, plan.at(x, y), plan))
  })

  grouped(is_flawed, harmful.filter(it => it.material == :wood), plan, blank.repeats)
}

// The coin stops short of the round end of a line that's as wide as the limit, and leaves a narrow
// rind around it. That can be a little longer than the limit, and is no flaw.
fn is_too_long(patch: Patch, plan: Plan, limit: Limit) -> Bool {
  patch.is_longer_than(limit + 2)
    or (patch.is_longer_than(limit) and not narrow.is_rind(patch, plan, limit))
}

// Marks the walls that are narrow right across, in every copy that has them. Those in known flaws
// are left out, since looking for a way round is slow.
fn walls_to_cut(
  crossings: [Crossing],
  known: [Patch],
  is_narrow: Grid<Bool>,
  plan: Plan,
  repeats: Repeats,
  limit: Limit,
) -> Grid<Bool> {
  narrow_across = crossings.filter(it => it.wood.cells.all(cell => is_narrow.at(cell.x, cell.y)))
  is_crossed = patches.cells_in(narrow_across.map(it => it.wood))
  is_known = patches.cells_in(known)
  found = narrow_across.filter(it => {
    not it.wood.overlaps(is_known)
      and copies_of(it.wood, repeats).all(twin => {
        plan.at(twin.x, twin.y) == :groove
          or twin.is_near(is_crossed, :wood, plan)
          or not is_near_wood(twin, plan, near => not is_narrow.at(near.x, near.y))
      })
      and it.is_wall(plan, limit)
  })

  patches.cells_in(found.map(it => it.wood))
}

// The grid can break a very thin sliver in some copies of the border. Its pieces are grouped as if
// it stood whole there, so that it's counted once in each.
fn grouped(is_flawed: Grid<Bool>, slivers: [Patch], plan: Plan, repeats: Repeats) -> List<Patch> {
  var is_grouped = copy is_flawed, unbroken = copy plan
  for twin in slivers.flat_map(it => copies_of(it, repeats)) {
    if is_flawed.at(twin.x, twin.y) { continue }
    is_grouped.set(twin.x, twin.y, true)
    unbroken.set(twin.x, twin.y, :wood)
  }

  patches.among(is_grouped, unbroken).filter_map(patch => {
    cells = patch.cells.filter(cell => is_flawed.at(cell.x, cell.y))
    if cells.is_empty() { none } else { some(Patch { material: patch.material, cells }) }
  })
}

fn is_near_wood(cell: Cell, plan: Plan, is_wanted: fn(Cell) -> Bool) -> Bool {
  cell.is_at_or_around(near => plan.at(near.x, near.y) == :wood and is_wanted(near))
}

fn in_every_copy(patch: Patch, plan: Plan, repeats: Repeats) -> Patch {
  twins = copies_of(patch, repeats).filter(it => plan.at(it.x, it.y) == patch.material)
  Patch { material: patch.material, cells: patch.cells + twins }
}

fn copies_of(patch: Patch, repeats: Repeats) -> List<Cell> {
  patch.cells.flat_map(cell => copies(cell, repeats))
}
