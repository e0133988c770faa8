// Finds the slivers of wood that would chip, and the grooves that are too fine for dough.
import ./blank { Blank, Zone }
import ./border { Repeats }
import ./grid { Grid }
import ./harm { is_ever_narrow, is_pinched, is_weak_part }
import ./narrow { Limit, limit_step, lowest_limit }
import ./patches { Cell, Patch, is_in }
import ./plan { Material, Plan }
import ./sections { twins_of, twins_of_patch }
import ./suspects
import ./walls { Crossing, has_thin_wall, is_thin_wall, spans_thin_wall }

part lemmas/flaws

// A flaw of wood is a sliver, and a flaw of groove is a fine groove.
pub data Kind { material: Material, zone: Zone }

pub const kinds: List<Kind> =
  Material.all.flat_map(material => Zone.all.map(zone => Kind { material, zone }))

pub fn kind_of(flaw: Patch) -> Kind {
  Kind { material: flaw.material, zone: blank.zone_near(flaw.cells[0].center()) }
}

// Returns a patch for each flaw, to count and to mark. The page calls a mold sound if there are
// none. A spot that's a flaw at several limits has one patch.
pub fn find(plan: Plan, blank: Blank, limit: Limit) -> List<Patch> {
  claim if result.is_empty() { not has_thin_wall(plan, limit) }
  claim has_every_weak_part(result, plan, blank, limit)
  claim if result.is_empty() {
    every cells: List<Cell> { not is_weak_part(cells, plan, blank, limit) }
  }

  // Nothing else is marked but narrow cells and thin walls.
  claim every flaw in result {
    every cell in flaw.cells {
      plan.at(cell.x, cell.y) == flaw.material
        and (is_ever_narrow(cell, plan, blank, limit) or is_pinched(cell, plan, blank, limit))
    }
  }

  // A repair goes by the same survey.
  claim if survey(plan, blank, limit) returns surveyed {
    result.is_empty() == surveyed.is_sound() and every cell: Cell {
      is_in(result, cell) == is_in(surveyed.marked(plan, blank), cell)
    }
  }

  marked = survey(plan, blank, limit).marked(plan, blank)
  grouped(patches.cells_in(marked), marked.filter(it => it.material == :wood), plan, blank.repeats)
}

// A baker raises the limit to be safer.
pub proof fn a_stricter_limit_hides_nothing(plan: Plan, blank: Blank, lower: Limit, higher: Limit) {
  require lower <= higher
  claim if find(plan, blank, lower) returns before and find(plan, blank, higher) returns after {
    (if after.is_empty() { before.is_empty() }) and every cell: Cell {
      if is_in(before, cell) { is_in(after, cell) }
    }
  }

  a_survey_has_the_lower_ones(plan, blank, lower, higher)
  if survey(plan, blank, lower) returns less and survey(plan, blank, higher) returns more {
    a_fuller_survey_marks_more(less, more, plan, blank)
  }
}

pub spec fn has_every_weak_part(flaws: [Patch], plan: Plan, blank: Blank, limit: Limit) -> Bool {
  every cells: List<Cell> {
    if is_weak_part(cells, plan, blank, limit) {
      every cell in cells { is_in(flaws, cell) }
    }
  }
}

pub spec fn are_narrow(flaws: [Patch], plan: Plan, blank: Blank, limit: Limit) -> Bool {
  every flaw in flaws {
    every cell in flaw.cells {
      plan.at(cell.x, cell.y) == flaw.material and is_ever_narrow(cell, plan, blank, limit)
    }
  }
}

// A pinch is a thin wall that a repair may not cut through, since a coin can reach into it, as it
// can between two sharp points.
pub data Survey { narrow: List<Patch>, pinches: List<Crossing> }

pub spec fn Survey.is_sound(self) -> Bool { @narrow.is_empty() and @pinches.is_empty() }

fn Survey.marked(self, plan: Plan, blank: Blank) -> List<Patch> {
  @narrow + @pinches.map(it => in_every_copy(it, plan, blank))
}

// A part that's no longer than the limit passes for a tip or a waist, however fine it is. So every
// lower limit is searched too, and a spot is listed for each limit that it's a flaw at.
pub fn survey(plan: Plan, blank: Blank, limit: Limit) -> Survey {
  claim has_every_weak_part(result.narrow, plan, blank, limit)
  claim are_narrow(result.narrow, plan, blank, limit)
  claim every it in result.pinches {
    it.lies_on(plan) and is_thin_wall(plan, limit, it.from, it.to)
  }

  claim if result.is_sound() { not has_thin_wall(plan, limit) }

  found = survey_at(plan, blank, limit)
  if limit == lowest_limit { return found }
  lower = survey(plan, blank, limit - limit_step)
  Survey { narrow: found.narrow + lower.narrow, pinches: found.pinches + lower.pinches }
}

fn survey_at(plan: Plan, blank: Blank, limit: Limit) -> Survey {
  claim has_every_weak_part(result.narrow, plan, blank, limit)
  claim are_narrow(result.narrow, plan, blank, limit)
  claim every it in result.pinches {
    it.lies_on(plan) and is_thin_wall(plan, limit, it.from, it.to)
  }

  claim if result.is_sound() { not has_thin_wall(plan, limit) }

  crossings = walls.crossings(plan, limit)
  found = narrow_flaws(crossings, plan, blank, limit)
  Survey { pinches: pinches_among(crossings, found, plan, limit), narrow: found }
}

// Returns the thin walls that no flaw accounts for.
fn pinches_among(
  crossings: [Crossing],
  flaws: [Patch],
  plan: Plan,
  limit: Limit,
) -> List<Crossing> {
  claim if flaws.is_empty() and result.is_empty() { not spans_thin_wall(crossings, plan, limit) }
  claim every it in result {
    crossings.has(it) and if it.lies_on(plan) { is_thin_wall(plan, limit, it.from, it.to) }
  }

  is_flawed = patches.cells_in(flaws)
  crossings.filter(it => {
    it.is_thin(limit)
      and not it.wood.cells.any(cell => cell.is_at_or_around(near => is_flawed.at(near.x, near.y)))
      and it.is_wall(plan, limit)
  })
}

// The very tip of any corner is narrow, and does no harm. So a narrow patch is only a flaw if it's
// longer than the limit, is joined to nothing else of its material, or has a wall in it.
// In the border, a suspect is flawed if it's harmful in any section.
fn narrow_flaws(crossings: [Crossing], plan: Plan, blank: Blank, limit: Limit) -> List<Patch> {
  claim has_every_weak_part(result, plan, blank, limit)
  claim are_narrow(result, plan, blank, limit)

  is_narrow = narrow.narrow_cells(plan, limit)
  is_suspect = suspects.among(is_narrow, plan, blank, limit)
  parts = patches.among(is_suspect, plan)
  plain = parts.filter(it => is_too_long(it, plan, limit) or it.stands_alone(is_suspect, plan))
  prove every cells: List<Cell> {
    if is_weak_part(cells, plan, blank, limit) {
      every cell in cells { is_in(plain, cell) }
    }
  } by {
    a_weak_part_is_harmful(cells, parts, is_suspect, plan, blank, limit)
  }

  is_wall = walls_to_cut(crossings, plain, is_narrow, plan, blank.repeats, limit)
  harmful = plain + parts.filter(it => it.overlaps(is_wall))
  is_flawed = in_any_section(patches.cells_in(harmful), is_suspect, plan, blank.repeats)
  grouped(is_flawed, harmful.filter(it => it.material == :wood), plan, blank.repeats)
}

// Marks the suspects that are harmful, in their own section or in another.
fn in_any_section(
  is_harmful: Grid<Bool>,
  is_suspect: Grid<Bool>,
  plan: Plan,
  repeats: Repeats,
) -> Grid<Bool> {
  claim every it: Cell {
    if is_suspect.at(it.x, it.y) {
      result.at(it.x, it.y) or not is_harmful.at(it.x, it.y)
    } else {
      not result.at(it.x, it.y)
    }
  }

  Grid.filled_by((x, y) => {
    is_suspect.at(x, y) and twins_of(Cell { x, y }, repeats)
      .any(twin => { twin.is_near_marked(is_harmful, plan.at(x, y), plan) })
  })
}

// The coin stops short of the round end of a line that's as wide as the limit, and leaves a narrow
// rind around it. That can be this many cells longer than the limit, and is no flaw.
const rind_slack = 2

fn is_too_long(patch: Patch, plan: Plan, limit: Limit) -> Bool {
  patch.is_longer_than(limit + rind_slack)
    or (patch.is_longer_than(limit) and not narrow.is_rind(patch, plan, limit))
}

// Marks the walls that are narrow right across, in every copy that has them. Those in known flaws
// are left out, since looking for a way round is slow.
fn walls_to_cut(
  crossings: [Crossing],
  known: [Patch],
  is_narrow: Grid<Bool>,
  plan: Plan,
  repeats: Repeats,
  limit: Limit,
) -> Grid<Bool> {
  narrow_across = crossings.filter(it => it.wood.cells.all(cell => is_narrow.at(cell.x, cell.y)))
  is_crossed = patches.cells_in(narrow_across.map(it => it.wood))
  is_known = patches.cells_in(known)
  found = narrow_across.filter(it => {
    not it.wood.overlaps(is_known)
      and twins_of_patch(it.wood, repeats).all(twin => {
        plan.at(twin.x, twin.y) == :groove
          or twin.is_near_marked(is_crossed, :wood, plan)
          or not twin.is_near_unmarked(is_narrow, :wood, plan)
      })
      and it.is_wall(plan, limit)
  })

  patches.cells_in(found.map(it => it.wood))
}

// The grid can break a very thin sliver in some copies of the border. Its pieces are grouped as if
// it stood whole there, so that it's counted once in each.
fn grouped(is_flawed: Grid<Bool>, slivers: [Patch], plan: Plan, repeats: Repeats) -> List<Patch> {
  claim every it: Cell { is_flawed.at(it.x, it.y) == is_in(result, it) }
  claim every patch in result { patch.is_among(is_flawed, plan) }

  var is_grouped = copy is_flawed, unbroken = copy plan
  for twin in slivers.flat_map(it => twins_of_patch(it, repeats)) {
    invariant every it: Cell {
      if is_flawed.at(it.x, it.y) {
        is_grouped.at(it.x, it.y) and unbroken.at(it.x, it.y) == plan.at(it.x, it.y)
      }
    }

    if is_flawed.at(twin.x, twin.y) { continue }
    is_grouped.set(twin.x, twin.y, true)
    unbroken.set(twin.x, twin.y, :wood)
  }

  patches.among(is_grouped, unbroken).filter_map(patch => {
    cells = patch.cells.filter(cell => is_flawed.at(cell.x, cell.y))
    if cells.is_empty() { none } else { some(Patch { material: patch.material, cells }) }
  })
}

fn in_every_copy(pinch: Crossing, plan: Plan, blank: Blank) -> Patch {
  claim every limit: Limit {
    if pinch.lies_on(plan) and is_thin_wall(plan, limit, pinch.from, pinch.to) {
      every cell in result.cells { is_pinched(cell, plan, blank, limit) }
    }
  }

  twins = twins_of_patch(pinch.wood, blank.repeats).filter(it => plan.at(it.x, it.y) == :wood)
  Patch { material: :wood, cells: pinch.wood.cells + twins }
}
