// Finds the slivers of wood that would chip, and the grooves that are too fine for dough. This file
// has the order of the search, and each of its jobs has a part in search/.
import ./blank { Blank, Zone }
import ./border { Repeats }
import ./grid { Grid }
import ./harm { is_ever_narrow, is_pinched, is_weak_part }
import ./narrow { Limit, limit_step, lowest_limit }
import ./patches { Cell, Patch, is_in }
import ./plan { Material, Plan }
import ./sections { twins_of, twins_of_patch }
import ./suspects
import ./walls { Crossing, has_thin_wall, is_thin_wall, spans_thin_wall }

part lemmas/flaws
part search/evening_out
part search/grouping
part search/judging
part search/picking_walls

// A flaw of wood is a sliver, and a flaw of groove is a fine groove.
pub data Kind { material: Material, zone: Zone }

pub const kinds: List<Kind> =
  Material.all.flat_map(material => Zone.all.map(zone => Kind { material, zone }))

pub fn kind_of(flaw: Patch) -> Kind {
  Kind { material: flaw.material, zone: blank.zone_near(flaw.cells[0].center()) }
}

// Returns a patch for each flaw, to count and to mark. The page calls a mold sound if there are
// none. A spot that's a flaw at several limits has one patch.
pub fn find(plan: Plan, blank: Blank, limit: Limit) -> List<Patch> {
  claim if result.is_empty() { not has_thin_wall(plan, limit) }
  claim has_every_weak_part(result, plan, blank, limit)
  claim if result.is_empty() {
    every cells: List<Cell> { not is_weak_part(cells, plan, blank, limit) }
  }

  // Nothing else is marked but narrow cells and thin walls.
  claim every flaw in result {
    every cell in flaw.cells {
      plan.at(cell.x, cell.y) == flaw.material
        and (is_ever_narrow(cell, plan, blank, limit) or is_pinched(cell, plan, blank, limit))
    }
  }

  // A repair goes by the same survey.
  claim if survey(plan, blank, limit) returns surveyed {
    result.is_empty() == surveyed.is_sound() and every cell: Cell {
      is_in(result, cell) == is_in(surveyed.marked(plan, blank), cell)
    }
  }

  marked = survey(plan, blank, limit).marked(plan, blank)
  grouped(patches.cells_in(marked), marked.filter(it => it.material == :wood), plan, blank.repeats)
}

// A baker raises the limit to be safer.
pub proof fn a_stricter_limit_hides_nothing(plan: Plan, blank: Blank, lower: Limit, higher: Limit) {
  require lower <= higher
  claim if find(plan, blank, lower) returns before and find(plan, blank, higher) returns after {
    (if after.is_empty() { before.is_empty() }) and every cell: Cell {
      if is_in(before, cell) { is_in(after, cell) }
    }
  }

  a_survey_has_the_lower_ones(plan, blank, lower, higher)
  if survey(plan, blank, lower) returns less and survey(plan, blank, higher) returns more {
    a_fuller_survey_marks_more(less, more, plan, blank)
  }
}

pub spec fn has_every_weak_part(flaws: [Patch], plan: Plan, blank: Blank, limit: Limit) -> Bool {
  every cells: List<Cell> {
    if is_weak_part(cells, plan, blank, limit) {
      every cell in cells { is_in(flaws, cell) }
    }
  }
}

pub spec fn are_narrow(flaws: [Patch], plan: Plan, blank: Blank, limit: Limit) -> Bool {
  every flaw in flaws {
    every cell in flaw.cells {
      plan.at(cell.x, cell.y) == flaw.material and is_ever_narrow(cell, plan, blank, limit)
    }
  }
}

// A pinch is a thin wall that a repair may not cut through, since a coin can reach into it, as it
// can between two sharp points.
pub data Survey { narrow: List<Patch>, pinches: List<Crossing> }

pub spec fn Survey.is_sound(self) -> Bool { @narrow.is_empty() and @pinches.is_empty() }

fn Survey.marked(self, plan: Plan, blank: Blank) -> List<Patch> {
  @narrow + @pinches.map(it => in_every_section(it, plan, blank))
}

// A part that's no longer than the limit passes for a tip or a waist, however fine it is. So every
// lower limit is searched too, and a spot is listed for each limit that it's a flaw at.
pub fn survey(plan: Plan, blank: Blank, limit: Limit) -> Survey {
  claim has_every_weak_part(result.narrow, plan, blank, limit)
  claim are_narrow(result.narrow, plan, blank, limit)
  claim every it in result.pinches {
    it.lies_on(plan) and is_thin_wall(plan, limit, it.from, it.to)
  }

  claim if result.is_sound() { not has_thin_wall(plan, limit) }

  found = survey_at(plan, blank, limit)
  if limit == lowest_limit { return found }
  lower = survey(plan, blank, limit - limit_step)
  Survey { narrow: found.narrow + lower.narrow, pinches: found.pinches + lower.pinches }
}

fn survey_at(plan: Plan, blank: Blank, limit: Limit) -> Survey {
  claim has_every_weak_part(result.narrow, plan, blank, limit)
  claim are_narrow(result.narrow, plan, blank, limit)
  claim every it in result.pinches {
    it.lies_on(plan) and is_thin_wall(plan, limit, it.from, it.to)
  }

  claim if result.is_sound() { not has_thin_wall(plan, limit) }

  crossings = walls.crossings(plan, limit)
  found = narrow_flaws(crossings, plan, blank, limit)
  Survey { pinches: pinches_among(crossings, found, plan, limit), narrow: found }
}

// A narrow patch is a flaw if it's weak or has a wall in it, in any section of the border.
fn narrow_flaws(crossings: [Crossing], plan: Plan, blank: Blank, limit: Limit) -> List<Patch> {
  claim has_every_weak_part(result, plan, blank, limit)
  claim are_narrow(result, plan, blank, limit)

  is_narrow = narrow.narrow_cells(plan, limit)
  is_suspect = suspects.among(is_narrow, plan, blank, limit)
  parts = patches.among(is_suspect, plan)
  weak = weak_among(parts, is_suspect, plan, limit)
  prove every cells: List<Cell> {
    if is_weak_part(cells, plan, blank, limit) {
      every cell in cells { is_in(weak, cell) }
    }
  } by {
    a_weak_part_is_harmful(cells, parts, is_suspect, plan, blank, limit)
  }

  is_wall = walls_to_cut(crossings, weak, is_narrow, plan, blank.repeats, limit)
  harmful = weak + parts.filter(it => it.overlaps(is_wall))
  is_flawed = in_any_section(patches.cells_in(harmful), is_suspect, plan, blank.repeats)
  grouped(is_flawed, harmful.filter(it => it.material == :wood), plan, blank.repeats)
}
