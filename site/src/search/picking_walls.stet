// Picks the walls that are flaws, from the crossings that walls.stet finds.
part of flaws

// Marks the walls that are narrow right across, in every copy that has them. Those in known flaws
// are left out, since looking for a way round is slow.
fn walls_to_cut(
  crossings: [Crossing],
  known: [Patch],
  is_narrow: Grid<Bool>,
  plan: Plan,
  repeats: Repeats,
  limit: Limit,
) -> Grid<Bool> {
  narrow_across = crossings.filter(it => it.wood.cells.all(cell => is_narrow.at(cell.x, cell.y)))
  is_crossed = patches.cells_in(narrow_across.map(it => it.wood))
  is_known = patches.cells_in(known)
  found = narrow_across.filter(it => {
    not it.wood.overlaps(is_known)
      and twins_of_patch(it.wood, repeats).all(twin => {
        plan.at(twin.x, twin.y) == :groove
          or twin.is_near_marked(is_crossed, :wood, plan)
          or not twin.is_near_unmarked(is_narrow, :wood, plan)
      })
      and it.is_wall(plan, limit)
  })

  patches.cells_in(found.map(it => it.wood))
}

// Returns the thin walls that no flaw accounts for.
fn pinches_among(
  crossings: [Crossing],
  flaws: [Patch],
  plan: Plan,
  limit: Limit,
) -> List<Crossing> {
  claim if flaws.is_empty() and result.is_empty() { not spans_thin_wall(crossings, plan, limit) }
  claim every it in result {
    crossings.has(it) and if it.lies_on(plan) { is_thin_wall(plan, limit, it.from, it.to) }
  }

  is_flawed = patches.cells_in(flaws)
  crossings.filter(it => {
    it.is_thin(limit)
      and not it.wood.cells.any(cell => cell.is_at_or_around(near => is_flawed.at(near.x, near.y)))
      and it.is_wall(plan, limit)
  })
}
