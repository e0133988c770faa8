part of walls

// Two cells that face each other over a thin wall, in the order that the search meets them.
spec fn is_thinnest_place(plan: Plan, limit: Limit, a: Cell, b: Cell) -> Bool {
  (a.y < b.y or (a.y == b.y and a.x < b.x))
    and faces(a, b, plan)
    and faces(b, a, plan)
    and are_close(a, b, limit)
    and not has_short_way(plan, a, b)
}

proof fn a_wall_has_a_thinnest_place(plan: Plan, limit: Limit) {
  claim if has_thin_wall(plan, limit) {
    any a: Cell, b: Cell { is_thinnest_place(plan, limit, a, b) }
  }

  if any a: Cell, b: Cell { is_thinnest_place(plan, limit, a, b) } { return }
  prove every a: Cell, b: Cell {
    if plan.at(a.x, a.y) == :groove and plan.at(b.x, b.y) == :groove and are_close(a, b, limit) {
      has_short_way(plan, a, b)
    }
  } by {
    close_in(plan, limit, a, b)
  }
}

// Two cells step toward each other through the groove, until they meet or face each other.
proof fn close_in(plan: Plan, limit: Limit, a: Cell, b: Cell) {
  require every p: Cell, q: Cell { not is_thinnest_place(plan, limit, p, q) }
  require plan.at(a.x, a.y) == :groove and plan.at(b.x, b.y) == :groove and are_close(a, b, limit)
  claim has_short_way(plan, a, b) and has_short_way(plan, b, a)
  decreases steps_apart(a, b)

  short_ways_reverse(plan, a, b)
  if faces(a, b, plan) and faces(b, a, plan) { return }
  (still, moving) = if faces(a, b, plan) { (a, b) } else { (b, a) }
  across = Cell { x: toward(moving.x, still.x), y: moving.y }
  down = Cell { x: moving.x, y: toward(moving.y, still.y) }
  close_in(
    plan,
    limit,
    still,
    if across != moving and plan.at(across.x, across.y) == :groove { across } else { down },
  )
}

proof fn short_ways_reverse(plan: Plan, a: Cell, b: Cell) {
  claim has_short_way(plan, a, b) == has_short_way(plan, b, a)

  steps = steps_apart(a, b) + 2 * (max((a.x - b.x).abs(), (a.y - b.y).abs()) + 2)
  if has_way(plan, a, b, steps) { ways_join(plan, a, b, b, steps, 0) }
  if has_way(plan, b, a, steps) { ways_join(plan, b, a, a, steps, 0) }
}

// If ways from a and b meet, one leads from b to a.
proof fn ways_join(plan: Plan, a: Cell, meeting: Cell, b: Cell, from_a: Int, from_b: Int) {
  require has_way(plan, a, meeting, from_a) and has_way(plan, b, meeting, from_b)
  claim has_way(plan, b, a, from_a + from_b)
  decreases from_a

  spare_steps_do_no_harm(plan, b, meeting, from_b, from_a)
  prove every last: Cell {
    if are_neighbors(last, meeting) and has_way(plan, a, last, from_a - 1) {
      has_way(plan, b, a, from_a + from_b)
    }
  } by {
    ways_join(plan, a, last, b, from_a - 1, from_b + 1)
  }
}

proof fn spare_steps_do_no_harm(plan: Plan, a: Cell, b: Cell, steps: Int, spare: Int) {
  require has_way(plan, a, b, steps) and spare >= 0
  claim has_way(plan, a, b, steps + spare)
  decreases steps

  prove every last: Cell {
    if has_way(plan, a, last, steps - 1) { has_way(plan, a, last, steps - 1 + spare) }
  } by {
    spare_steps_do_no_harm(plan, a, last, steps - 1, spare)
  }
}

// Whether the walk has seen each cell that it can reach in `taken` steps, and still be in time.
spec fn has_seen_all(
  seen: Set<Cell>,
  plan: Plan,
  from: Cell,
  to: Cell,
  taken: Int,
  steps: Int,
) -> Bool {
  every it: Cell {
    if has_way(plan, from, it, taken) { is_dealt_with(it, seen, plan, to, steps - taken) }
  }
}

spec fn has_seen_around(cell: Cell, seen: Set<Cell>, plan: Plan, to: Cell, left: Int) -> Bool {
  every next: Cell {
    if are_neighbors(cell, next) { is_dealt_with(next, seen, plan, to, left) }
  }
}

spec fn is_dealt_with(cell: Cell, seen: Set<Cell>, plan: Plan, to: Cell, left: Int) -> Bool {
  seen.has(cell) or plan.at(cell.x, cell.y) == :wood or steps_apart(cell, to) > left
}

proof fn one_step_further(
  before: Set<Cell>,
  seen: Set<Cell>,
  plan: Plan,
  from: Cell,
  to: Cell,
  taken: Int,
  steps: Int,
) {
  require seen.has(from) and has_seen_all(before, plan, from, to, taken - 1, steps)
  require every it: Cell {
    if before.has(it) { has_seen_around(it, seen, plan, to, steps - taken) }
  }

  claim has_seen_all(seen, plan, from, to, taken, steps)
}

proof fn each_neighbor_is_a_step_away(cell: Cell) {
  claim every next: Cell {
    if are_neighbors(cell, next) {
      any index in 0..4 { cell.moved(patches.neighbor_steps[index]) == next }
    }
  }
}
