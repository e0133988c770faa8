// A repair cuts slivers away and fills fine grooves in. Widening a groove isn't offered, since that
// would cut into the broad wood beside it.
import ./blank { Blank }
import ./flaws { Kind }
import ./grid { Coordinate, Grid }
import ./narrow { Limit, is_broad }
import ./patches { Cell, Patch }
import ./plan { Plan }
import ./runs { Run }
import ./vector { Vector }
import ./walls { Crossing }

// Mending one flaw can uncover another, so the search goes round again, up to this many times.
const most_rounds = 16

// Where grooves cross, cutting a sliver away can leave a fine groove, and filling that brings the
// sliver back. So after this many fills, a flaw is only pared at its edge, to find a shape between.
const whole_fills = 3

// Returns the changes that mend these kinds of flaw.
pub fn plan_for(kinds: [Kind], plan: Plan, blank: Blank, limit: Limit) -> List<Run> {
  claim every run in result {
    every x: Coordinate, y: Coordinate {
      if run.covers(x, y) { not is_broad(plan, limit, x, y) }
    }
  }

  // The search only proposes, and each run is checked against the plan as the baker left it.
  is_narrow = narrow.narrow_cells(plan, limit)
  proposed = runs.between(plan, mended(plan, is_narrow, kinds, blank, limit))
  proposed.filter(
    run => (run.last + 1 - run.first).all_below(step => is_narrow.at(run.first + step, run.y))
  )
}

// This states the rule from the baker's side, for the plan that results. Only the prover uses it.
pub fn repairs_touch_only_narrow_cells(
  kinds: [Kind],
  plan: Plan,
  blank: Blank,
  limit: Limit,
  x: Coordinate,
  y: Coordinate,
) -> ProofOnly<Bool> {
  claim result

  var repaired = copy plan
  runs.apply(plan_for(kinds, plan, blank, limit), edit repaired)
  proof_only(if is_broad(plan, limit, x, y) { repaired.at(x, y) == plan.at(x, y) })
}

// Wood comes first. Cutting a sliver away can join two fine grooves into a sound one, which keeps
// more of the drawing than filling them would.
fn mended(drawn: Plan, is_narrow: Grid<Bool>, kinds: [Kind], blank: Blank, limit: Limit) -> Plan {
  var plan = copy drawn, before_cuts = copy drawn, fills = 0
  for _ in 0..most_rounds {
    found = flaws.survey(plan, blank, limit)
    flawed = found.narrow
      .filter(flaw => kinds.has(flaws.kind_of(flaw)))
      .flat_map(flaw => if fills < whole_fills { flaw.cells } else { flaw.edge(plan) })
      .filter(cell => is_narrow.at(cell.x, cell.y))

    to_cut = flawed.filter(cell => plan.at(cell.x, cell.y) == :wood)
    if not to_cut.is_empty() {
      flip(to_cut, edit plan)
      continue
    }

    var changes = found.narrow.flat_map(flaw => overcut(flaw, before_cuts, limit))
    if changes.is_empty() {
      pinches = found.pinches.filter(pinch => kinds.has(flaws.kind_of(pinch.wood)))
      changes = flawed + pinches.flat_map(pinch => to_ease(pinch, is_narrow))
      fills += 1
    }

    if changes.is_empty() { break }
    flip(changes, edit plan)
    before_cuts = plan
  }

  plan
}

fn flip(cells: [Cell], edit plan: Plan) {
  for cell in Set.of(cells) { plan.set(cell.x, cell.y, plan.at(cell.x, cell.y).opposite()) }
}

// Cutting a short wall away leaves a waist, which is a fine groove if the cut ran too far along its
// sides. Filling it would bring the wall back, so this returns just the cut's outer cells to fill.
fn overcut(flaw: Patch, before_cuts: Plan, limit: Limit) -> List<Cell> {
  cut = flaw.cells.filter(cell => before_cuts.at(cell.x, cell.y) == :wood)
  if flaw.material == :wood or 2 * cut.size <= flaw.cells.size { return [] }
  var middle = Vector {}
  for cell in cut { middle += cell.center() / F64(cut.size) }
  cut.filter(cell => (cell.center() - middle).length() > F64(limit - 1) / 2.0)
}

// A pinch is made thicker by blunting the grooves' points. If neither may be touched, as much of
// its wood is cut as may be.
fn to_ease(pinch: Crossing, is_narrow: Grid<Bool>) -> List<Cell> {
  points = [pinch.from, pinch.to].filter(cell => is_narrow.at(cell.x, cell.y))
  if points.is_empty() {
    pinch.wood.cells.filter(cell => is_narrow.at(cell.x, cell.y))
  } else {
    points
  }
}
