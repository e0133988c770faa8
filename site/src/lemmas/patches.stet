part of patches

// Whether what remains is what was chosen, less these cells.
spec fn is_left(remaining: Grid<Bool>, chosen: Grid<Bool>, cells: [Cell]) -> Bool {
  every it: Cell {
    remaining.at(it.x, it.y) == (chosen.at(it.x, it.y) and not cells.has(it))
  }
}

// A patch that's being gathered. Nothing more can be added around the cells that have been visited.
spec fn is_growing(
  cells: [Cell],
  visited: Int,
  material: Material,
  remaining: Grid<Bool>,
  chosen: Grid<Bool>,
  plan: Plan,
) -> Bool {
  is_left(remaining, chosen, cells) and is_joined(cells) and every index, cell in cells {
    is_chosen(cell, material, chosen, plan) and every next: Cell {
      if index < visited and cell.touches(next) { not is_chosen(next, material, remaining, plan) }
    }
  }
}

// Whether each chosen cell either remains, or is in one of these whole patches.
spec fn is_sorted_out(
  found: [Patch],
  remaining: Grid<Bool>,
  chosen: Grid<Bool>,
  plan: Plan,
) -> Bool {
  (every patch in found { patch.is_whole(chosen, plan) }) and every it: Cell {
    remaining.at(it.x, it.y) == (chosen.at(it.x, it.y) and not is_in(found, it))
  }
}

proof fn one_more_patch(
  found: [Patch],
  patch: Patch,
  before: Grid<Bool>,
  after: Grid<Bool>,
  chosen: Grid<Bool>,
  plan: Plan,
) {
  require is_sorted_out(found, before, chosen, plan)
  require patch.is_whole(before, plan) and is_left(after, before, patch.cells)
  claim is_sorted_out(found + [patch], after, chosen, plan)

  // An earlier patch that touched this one would have taken it in.
  prove every cell in patch.cells {
    every earlier in found {
      every next in earlier.cells {
        not (cell.touches(next) and earlier.material == patch.material)
      }
    }
  }
}

proof fn a_step_leads_to(from: Cell, to: Cell) {
  require from.touches(to)
  claim from == to or any index in 0..8 { from.moved(steps_around[index]) == to }
}
