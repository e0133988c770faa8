// A repair cuts slivers away and fills fine grooves in. Widening a groove isn't offered, since that
// would cut into the broad wood beside it.
import ./blank { Blank }
import ./border { Repeats }
import ./flaws { Kind, Survey }
import ./grid { Coordinate, Grid }
import ./narrow { Limit, is_broad, marks_narrow_cells }
import ./patches { Cell, Patch }
import ./plan { Plan }
import ./runs { Run }
import ./sections { twins_of }
import ./vector { Vector }
import ./walls { Crossing }

part lemmas/repair

// Mending one flaw can uncover another, so the search goes round again, up to this many times.
const most_rounds = 24

// Where grooves cross, cutting a sliver away can leave a fine groove, and filling that brings the
// sliver back. So after this many fills, a flaw is only pared at its edge, to find a shape between.
const whole_fills = 3

// Returns the changes that mend these kinds of flaw.
pub fn plan_for(kinds: [Kind], plan: Plan, blank: Blank, limit: Limit) -> List<Run> {
  claim every run in result {
    every x: Coordinate, y: Coordinate {
      if run.covers(x, y) { not is_broad(plan, limit, x, y) }
    }
  }

  // Doing nothing would keep that rule too.
  claim if flaws.survey(plan, blank, limit) returns found {
    any after: Plan {
      runs.leads_between(result, plan, after)
        and Job { kinds, plan, blank, limit, marked: found.narrow }.is_done_by(after)
    }
  }

  runs.between(plan, mended(plan, narrow.narrow_cells(plan, limit), kinds, blank, limit))
}

// What the baker asked for, and the narrow flaws that were marked then.
spec data Job { kinds: [Kind], plan: Plan, blank: Blank, limit: Limit, marked: [Patch] }

spec fn Job.is_done_by(self, after: Plan) -> Bool {
  // Filling in fills each fine groove that was chosen, and cuts no wood.
  fills = if has_only_grooves(@kinds) {
    every it: Cell {
      if @plan.at(it.x, it.y) == :wood or @may_mend(it) { after.at(it.x, it.y) == :wood }
    }
  }

  // If cutting the chosen slivers away is enough, the repair does just that.
  fills and every cut: Plan {
    if @is_made_sound_by(cut) { identical(after, cut) }
  }
}

spec fn Job.is_made_sound_by(self, cut: Plan) -> Bool {
  is_cut = every it: Cell {
    cut.at(it.x, it.y) == if @may_mend(it) { :groove } else { @plan.at(it.x, it.y) }
  }

  is_cut
    and flaws.survey(cut, @blank, @limit) returns _
    and flaws.survey(cut, @blank, @limit).is_sound()
}

// A flaw from a lower limit can have cells that are broad at this one.
spec fn Job.may_mend(self, cell: Cell) -> Bool {
  is_chosen(cell, @marked, @kinds) and not is_broad(@plan, @limit, cell.x, cell.y)
}

spec fn has_only_grooves(kinds: [Kind]) -> Bool {
  every kind in kinds { kind.material == :groove }
}

spec fn is_chosen(cell: Cell, marked: [Patch], kinds: [Kind]) -> Bool {
  any flaw in marked { kinds.has(flaws.kind_of(flaw)) and flaw.cells.has(cell) }
}

fn mended(drawn: Plan, is_narrow: Grid<Bool>, kinds: [Kind], blank: Blank, limit: Limit) -> Plan {
  proved require marks_narrow_cells(is_narrow, drawn, limit)
  claim differs_only_in(is_narrow, drawn, result)
  claim if flaws.survey(drawn, blank, limit) returns first {
    Job { kinds, plan: drawn, blank, limit, marked: first.narrow }.is_done_by(result)
  }

  var work = Work { plan: drawn, before_cuts: drawn, fills: 0 }
  var found = flaws.survey(drawn, blank, limit)
  var best = copy drawn, least_left = 0
  spec job = Job { kinds, plan: drawn, blank, limit, marked: found.narrow }
  for round in 0..most_rounds {
    // The first round does what the claim asks for, and no later one undoes it.
    invariant work.is_on_course(job, is_narrow, round == 0) and work.has_survey(found, job)
    invariant differs_only_in(is_narrow, drawn, best) and (round == 0 or job.is_done_by(best))

    spec before = work
    change = work.next_change(found, is_narrow, kinds, blank.repeats, limit)
    work.make(change)
    proof a_round_stays_on_course(job, before, found, change, work, is_narrow, round == 0)
    if change.cells.is_empty() { return work.plan }
    found = flaws.survey(work.plan, blank, limit)

    // A fine part counts for more, since more limits mark it.
    left = found.narrow.size + found.pinches.size
    if round == 0 or left < least_left {
      best = work.plan
      least_left = left
    }
  }

  // Some spot can't be mended, and trying may have made it worse.
  best
}

// A plan that's being mended, and how it was before its latest cuts.
data Work { plan: Plan, before_cuts: Plan, fills: Int }

type Move = cut | shorten_cut | fill
data Change { move: Move, cells: List<Cell> }

// Wood comes first. Cutting a sliver away can join two fine grooves into a sound one, which keeps
// more of the drawing than filling them would.
fn Work.next_change(
  self,
  found: Survey,
  is_narrow: Grid<Bool>,
  kinds: [Kind],
  repeats: Repeats,
  limit: Limit,
) -> Change {
  claim if is_true_to(found, @plan) { result.suits(self, found, is_narrow, kinds) }

  flawed = @cells_of(found.narrow, is_narrow, kinds)
  to_cut = flawed.filter(cell => @plan.at(cell.x, cell.y) == :wood)
  if not to_cut.is_empty() { return Change { move: :cut, cells: to_cut } }

  // Cutting a short wall away leaves a waist, which may be a fine groove. Filling that would bring
  // the wall back, so it's shortened instead, or widened if it's already short.
  waists = found.narrow.filter(flaw => @has_just_cut(flaw))
  to_widen = waists
    .filter(waist => @overcut(waist, limit).is_empty())
    .flat_map(waist => @undercut(waist, is_narrow, repeats))
  if not to_widen.is_empty() { return Change { move: :cut, cells: to_widen } }

  to_restore = waists.flat_map(waist => @overcut(waist, limit))
  if not to_restore.is_empty() { return Change { move: :shorten_cut, cells: to_restore } }

  pinches = found.pinches.filter(pinch => kinds.has(flaws.kind_of(pinch.wood)))
  Change { move: :fill, cells: flawed + pinches.flat_map(pinch => to_ease(pinch, is_narrow)) }
}

// Returns the cells of the chosen flaws that may be changed in this round.
fn Work.cells_of(self, found: [Patch], is_narrow: Grid<Bool>, kinds: [Kind]) -> List<Cell> {
  claim every it in result { is_narrow.at(it.x, it.y) and is_chosen(it, found, kinds) }
  claim every it: Cell {
    if @fills == 0 and is_narrow.at(it.x, it.y) and is_chosen(it, found, kinds) { result.has(it) }
  }

  found
    .filter(flaw => kinds.has(flaws.kind_of(flaw)))
    .flat_map(flaw => if @fills < whole_fills { flaw.cells } else { flaw.edge(@plan) })
    .filter(cell => is_narrow.at(cell.x, cell.y))
}

fn Work.make(edit self, change: Change) {
  claim @follows(old self, change)

  flip(change.cells, edit @plan)
  if change.move != :cut { @before_cuts = @plan }
  if change.move == :fill { @fills += 1 }
}

fn flip(cells: [Cell], edit plan: Plan) {
  claim every it: Cell {
    (plan.at(it.x, it.y) != (old plan).at(it.x, it.y)) == cells.has(it)
  }

  distinct = Set.of(cells)
  for cell in distinct {
    invariant every it: Cell {
      (plan.at(it.x, it.y) != (old plan).at(it.x, it.y)) == (cells.has(it) and not _rest.has(it))
    }

    plan.set(cell.x, cell.y, plan.at(cell.x, cell.y).opposite())
  }
}

// Whether this is a groove that was mostly made by the latest cuts.
fn Work.has_just_cut(self, flaw: Patch) -> Bool {
  claim if result {
    flaw.material == :groove and any it in flaw.cells { @before_cuts.at(it.x, it.y) == :wood }
  }

  flaw.material == :groove
    and 2 * flaw.cells.count(cell => @before_cuts.at(cell.x, cell.y) == :wood) > flaw.cells.size
}

// Returns the outer cells of a cut that ran too far along its wall's sides.
fn Work.overcut(self, waist: Patch, limit: Limit) -> List<Cell> {
  claim every it in result { waist.cells.has(it) and @before_cuts.at(it.x, it.y) == :wood }

  cut = waist.cells.filter(cell => @before_cuts.at(cell.x, cell.y) == :wood)
  var middle = Vector {}
  for cell in cut { middle += cell.center() / F64(cut.size) }
  cut.filter(cell => (cell.center() - middle).length() > F64(limit - 1) / 2.0)
}

// Returns the wood beside a waist that may be cut in every section, so that they stay alike.
fn Work.undercut(self, waist: Patch, is_narrow: Grid<Bool>, repeats: Repeats) -> List<Cell> {
  claim every it in result { is_narrow.at(it.x, it.y) }

  waist.cells
    .flat_map(cell => patches.neighbor_steps.filter_map(step => cell.moved(step)))
    .filter(cell => @plan.at(cell.x, cell.y) == :wood)
    .filter(cell => {
      twins_of(cell, repeats).all(it => @plan.at(it.x, it.y) == :groove or is_narrow.at(it.x, it.y))
    })
}

// A pinch is made thicker by blunting the grooves' points. If neither may be touched, as much of
// its wood is cut as may be.
fn to_ease(pinch: Crossing, is_narrow: Grid<Bool>) -> List<Cell> {
  claim every it in result { is_narrow.at(it.x, it.y) }

  points = [pinch.from, pinch.to].filter(cell => is_narrow.at(cell.x, cell.y))
  if points.is_empty() {
    pinch.wood.cells.filter(cell => is_narrow.at(cell.x, cell.y))
  } else {
    points
  }
}
