part of repair

spec fn differs_only_in(allowed: Grid<Bool>, before: Plan, after: Plan) -> Bool {
  every x: Coordinate, y: Coordinate { allowed.at(x, y) or after.at(x, y) == before.at(x, y) }
}

// What holds at the start of each round.
spec fn Work.is_on_course(self, job: Job, is_narrow: Grid<Bool>, is_first: Bool) -> Bool {
  differs_only_in(is_narrow, job.plan, @plan)
    and differs_only_in(is_narrow, job.plan, @before_cuts)
    and (if is_first or has_only_grooves(job.kinds) { identical(@before_cuts, @plan) })
    and if is_first { identical(@plan, job.plan) and @fills == 0 } else { job.is_done_by(@plan) }
}

spec fn Work.has_survey(self, found: Survey, job: Job) -> Bool {
  is_true_to(found, @plan)
    and if flaws.survey(@plan, job.blank, job.limit) returns fresh {
      fresh.is_sound() == found.is_sound()
    }
}

spec fn is_true_to(found: Survey, plan: Plan) -> Bool {
  (every pinch in found.pinches { pinch.wood.material == :wood }) and every flaw in found.narrow {
    every cell in flaw.cells { plan.at(cell.x, cell.y) == flaw.material }
  }
}

spec fn Change.suits(
  self,
  work: Work,
  found: Survey,
  is_narrow: Grid<Bool>,
  kinds: [Kind],
) -> Bool {
  is_allowed = every it in @cells {
    is_narrow.at(it.x, it.y) or work.before_cuts.at(it.x, it.y) != work.plan.at(it.x, it.y)
  }

  fills = if has_only_grooves(kinds) and identical(work.before_cuts, work.plan) {
    @move == :fill
      and (every it in @cells { work.plan.at(it.x, it.y) == :groove })
      and every it: Cell {
        if work.fills == 0 and is_narrow.at(it.x, it.y) and is_chosen(it, found.narrow, kinds) {
          @cells.has(it)
        }
      }
  }

  cuts = if work.fills == 0 and any it: Cell { is_to_cut(it, work.plan, found, is_narrow, kinds) } {
    every it: Cell {
      @cells.has(it) == is_to_cut(it, work.plan, found, is_narrow, kinds)
    }
  }

  is_allowed and fills and cuts and if found.is_sound() { @cells.is_empty() }
}

spec fn is_to_cut(
  cell: Cell,
  plan: Plan,
  found: Survey,
  is_narrow: Grid<Bool>,
  kinds: [Kind],
) -> Bool {
  plan.at(cell.x, cell.y) == :wood
    and is_narrow.at(cell.x, cell.y)
    and is_chosen(cell, found.narrow, kinds)
}

spec fn Work.follows(self, before: Work, change: Change) -> Bool {
  (every it: Cell {
    (@plan.at(it.x, it.y) != before.plan.at(it.x, it.y)) == change.cells.has(it)
  })
    and if change.move == :cut {
      identical(@before_cuts, before.before_cuts)
    } else {
      identical(@before_cuts, @plan)
    }
}

proof fn a_round_stays_on_course(
  job: Job,
  before: Work,
  found: Survey,
  change: Change,
  after: Work,
  is_narrow: Grid<Bool>,
  is_first: Bool,
) {
  require marks_narrow_cells(is_narrow, job.plan, job.limit)
  require before.is_on_course(job, is_narrow, is_first) and before.has_survey(found, job)
  require if is_first { identical(found.narrow[..], job.marked) }
  require change.suits(before, found, is_narrow, job.kinds) and after.follows(before, change)
  claim after.is_on_course(job, is_narrow, false)

  prove every x: Coordinate, y: Coordinate {
    is_narrow.at(x, y) or not change.cells.has(Cell { x, y })
  }

  prove differs_only_in(is_narrow, job.plan, after.plan)
  prove every cut: Plan {
    if job.is_made_sound_by(cut) { identical(after.plan, cut) }
  } by {
    if is_first and any it: Cell { is_to_cut(it, job.plan, found, is_narrow, job.kinds) } {
      has_same_cells(after.plan, cut)
    } else {
      if is_first { has_same_cells(before.plan, cut) }
      has_same_cells(after.plan, before.plan)
    }
  }
}

proof fn has_same_cells(a: Plan, b: Plan) {
  require every it: Cell { a.at(it.x, it.y) == b.at(it.x, it.y) }
  claim identical(a, b)

  prove every x: Coordinate, y: Coordinate { a.at(x, y) == b.at(x, y) } by {
    cell = Cell { x, y }
    prove a.at(cell.x, cell.y) == b.at(cell.x, cell.y)
  }

  grid.cells_make_the_grid(a, b)
}
