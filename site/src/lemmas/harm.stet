part of harm

pub proof fn a_chain_stays_in_its_patch(
  cells: [Cell],
  patch: Patch,
  chosen: Grid<Bool>,
  plan: Plan,
) {
  require is_chain(cells, plan) and every cell in cells { chosen.at(cell.x, cell.y) }
  require patch.is_whole(chosen, plan) and patch.cells.has(cells[0])
  claim every cell in cells { patch.cells.has(cell) }
}

pub proof fn a_patch_stays_on_its_island(
  cells: [Cell],
  patch: Patch,
  shared: Cell,
  chosen: Grid<Bool>,
  plan: Plan,
) {
  require is_island(cells, plan) and patch.is_whole(chosen, plan)
  require cells.has(shared) and patch.cells.has(shared)
  claim every cell in patch.cells { cells.has(cell) }

  prove every index in 0..patch.cells.size {
    cells.has(patch.cells[index]) == cells.has(patch.cells[0])
  }
}

pub proof fn an_island_stands_alone(cells: [Cell], parts: [Patch], chosen: Grid<Bool>, plan: Plan) {
  require is_island(cells, plan) and every cell in cells { chosen.at(cell.x, cell.y) }
  require every patch in parts { patch.is_whole(chosen, plan) }
  claim every patch in parts {
    every shared in cells {
      if patch.cells.has(shared) {
        patch.stands_alone(chosen, plan) and every cell in patch.cells { cells.has(cell) }
      }
    }
  } by {
    a_patch_stays_on_its_island(cells, patch, shared, chosen, plan)
  }
}
