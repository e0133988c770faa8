// A repair cuts slivers away and fills fine grooves in. Widening a groove isn't offered, since that
// would cut into the broad wood beside it.
import ./blank { Blank }
import ./flaws { Kind }
import ./grid { Coordinate }
import ./narrow { Limit, is_broad }
import ./plan { Material, Plan }
import ./runs { Run }

// Mending one flaw can uncover another, so the search goes round again, up to this many times.
const most_rounds = 16

// Where grooves cross, cutting a sliver away can leave a fine groove, and filling that brings the
// sliver back. So after this many rounds, a flaw is only pared at its edge, to find a shape
// between.
const whole_rounds = 5

// Returns the changes that mend these kinds of flaw.
pub fn plan_for(kinds: [Kind], plan: Plan, blank: Blank, limit: Limit) -> List<Run> {
  claim every run in result {
    every x: Coordinate, y: Coordinate {
      if run.covers(x, y) { not is_broad(plan, limit, x, y) }
    }
  }

  // The search only proposes, and each run is checked against the plan as the baker left it.
  is_narrow = narrow.narrow_cells(plan, limit)
  proposed = runs.between(plan, mended(plan, kinds, blank, limit))
  proposed.filter(
    run => (run.last + 1 - run.first).all_below(step => is_narrow.at(run.first + step, run.y))
  )
}

// This states the rule from the baker's side, for the plan that results. Only the prover uses it.
pub fn repairs_touch_only_narrow_cells(
  kinds: [Kind],
  plan: Plan,
  blank: Blank,
  limit: Limit,
  x: Coordinate,
  y: Coordinate,
) -> ProofOnly<Bool> {
  claim result

  var repaired = copy plan
  runs.apply(plan_for(kinds, plan, blank, limit), edit repaired)
  proof_only(if is_broad(plan, limit, x, y) { repaired.at(x, y) == plan.at(x, y) })
}

// Wood comes first. Cutting a sliver away can join two fine grooves into a sound one, which keeps
// more of the drawing than filling them would.
fn mended(take plan: Plan, kinds: [Kind], blank: Blank, limit: Limit) -> Plan {
  for round in 0..most_rounds {
    found = flaws.find(plan, blank, limit).filter(flaw => kinds.has(flaws.kind_of(flaw)))
    material = Material.all.first_where(it => found.any(flaw => flaw.material == it)) else break
    for flaw in found {
      if flaw.material != material { continue }
      cells = if round < whole_rounds { flaw.cells } else { flaw.edge(plan) }
      for cell in cells { plan.set(cell.x, cell.y, material.opposite()) }
    }
  }

  plan
}
