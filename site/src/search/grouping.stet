// Groups the flawed cells into patches, so that each flaw is counted once.
part of flaws

// The grid can break a very thin sliver in some copies of the border. Its pieces are grouped as if
// it stood whole there, so that it's counted once in each.
fn grouped(is_flawed: Grid<Bool>, slivers: [Patch], plan: Plan, repeats: Repeats) -> List<Patch> {
  claim every it: Cell { is_flawed.at(it.x, it.y) == is_in(result, it) }
  claim every patch in result { patch.is_among(is_flawed, plan) }

  var is_grouped = copy is_flawed, unbroken = copy plan
  for twin in slivers.flat_map(it => twins_of_patch(it, repeats)) {
    invariant every it: Cell {
      if is_flawed.at(it.x, it.y) {
        is_grouped.at(it.x, it.y) and unbroken.at(it.x, it.y) == plan.at(it.x, it.y)
      }
    }

    if is_flawed.at(twin.x, twin.y) { continue }
    is_grouped.set(twin.x, twin.y, true)
    unbroken.set(twin.x, twin.y, :wood)
  }

  patches.among(is_grouped, unbroken).filter_map(patch => {
    cells = patch.cells.filter(cell => is_flawed.at(cell.x, cell.y))
    if cells.is_empty() { none } else { some(Patch { material: patch.material, cells }) }
  })
}
