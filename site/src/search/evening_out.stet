// Evens out the border's sections, so that a flaw in one is marked in all of them.
part of flaws

// Marks the suspects that are harmful, in their own section or in another.
fn in_any_section(
  is_harmful: Grid<Bool>,
  is_suspect: Grid<Bool>,
  plan: Plan,
  repeats: Repeats,
) -> Grid<Bool> {
  claim every it: Cell {
    if is_suspect.at(it.x, it.y) {
      result.at(it.x, it.y) or not is_harmful.at(it.x, it.y)
    } else {
      not result.at(it.x, it.y)
    }
  }

  Grid.filled_by((x, y) => {
    if not is_suspect.at(x, y) { return false }
    twins = twins_of(Cell { x, y }, repeats)
    twins.any(twin => twin.is_near_marked(is_harmful, plan.at(x, y), plan))
  })
}

// Returns a pinch's wood, and the wood at its place in the other sections.
fn in_every_section(pinch: Crossing, plan: Plan, blank: Blank) -> Patch {
  claim every limit: Limit {
    if pinch.lies_on(plan) and is_thin_wall(plan, limit, pinch.from, pinch.to) {
      every cell in result.cells { is_pinched(cell, plan, blank, limit) }
    }
  }

  twins = twins_of_patch(pinch.wood, blank.repeats).filter(it => plan.at(it.x, it.y) == :wood)
  Patch { material: :wood, cells: pinch.wood.cells + twins }
}
