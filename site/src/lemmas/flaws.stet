part of flaws

proof fn a_weak_part_is_harmful(
  cells: [Cell],
  parts: [Patch],
  is_suspect: Grid<Bool>,
  plan: Plan,
  blank: Blank,
  limit: Limit,
) {
  require is_weak_part(cells, plan, blank, limit)
    and every cell in cells { is_suspect.at(cell.x, cell.y) }
  require every patch in parts { patch.is_whole(is_suspect, plan) }
  require every it: Cell { is_suspect.at(it.x, it.y) == is_in(parts, it) }
  claim every cell in cells {
    any patch in parts {
      patch.cells.has(cell)
        and (is_too_long(patch, plan, limit) or patch.stands_alone(is_suspect, plan))
    }
  }

  if harm.is_island(cells, plan) {
    harm.an_island_stands_alone(cells, parts, is_suspect, plan)
  } else if parts.first_where(it => it.cells.has(cells[0])) is some(patch) {
    harm.a_chain_stays_in_its_patch(cells, patch, is_suspect, plan)
    prove patch.cells.has(cells[cells.size - 1])
    prove every cell in cells { plan.at(cell.x, cell.y) == patch.material }
    prove if narrow.is_rind(patch, plan, limit) { harm.is_around_a_coin(cells, plan, limit) }
  }
}

spec fn Survey.includes(self, other: Survey) -> Bool {
  (every it in other.narrow { @narrow.has(it) }) and every it in other.pinches { @pinches.has(it) }
}

proof fn a_survey_has_the_lower_ones(plan: Plan, blank: Blank, lower: Limit, higher: Limit) {
  require lower <= higher
  claim if survey(plan, blank, lower) returns before and survey(plan, blank, higher) returns after {
    after.includes(before)
  }

  decreases higher

  if lower < higher {
    a_survey_has_the_lower_ones(plan, blank, lower, higher - limit_step)
  }
}

proof fn a_fuller_survey_marks_more(before: Survey, after: Survey, plan: Plan, blank: Blank) {
  require after.includes(before)
  claim if before.marked(plan, blank) returns fewer and after.marked(plan, blank) returns more {
    every cell: Cell {
      if is_in(fewer, cell) { is_in(more, cell) }
    }
  }
}
