part of design

// Only the prover uses this.
pub fn a_nudge_spares_the_other_zone(
  design: Design,
  zone: Zone,
  nudge: Nudge,
  blank: Blank,
  x: Coordinate,
  y: Coordinate,
) -> ProofOnly<Bool> {
  require blank.repeats == design.repeats and zone_of(x, y) != zone
  claim result

  var nudged = copy design
  nudged.nudge(zone, nudge)
  (before, after) = (design.cut_into(blank), nudged.cut_into(blank))
  proof_only(after.at(x, y) == before.at(x, y))
}

// A design with a repair added is cut just as if the repair had been made to its plan.
pub proof fn replays_as_made(before: Design, after: Design, changes: [Run], blank: Blank) {
  require after.is_repair_of(before, changes) and blank.repeats == before.repeats
  claim if before.cut_into(blank) returns plan and after.cut_into(blank) returns repaired {
    every x: Coordinate, y: Coordinate {
      repaired.at(x, y) == runs.material_after(changes, plan.at(x, y), x, y)
    }
  }

  a_repair_comes_last(before.emblem, after.emblem, share_of(changes, :emblem), blank)
  a_repair_comes_last(before.border, after.border, share_of(changes, :border), blank)
  prove every x: Coordinate, y: Coordinate, material: Material {
    runs.material_after(share_of(changes, zone_of(x, y)), material, x, y)
      == runs.material_after(changes, material, x, y)
  } by {
    a_share_is_enough(changes, material, x, y)
  }
}

proof fn a_repair_comes_last(steps: [Step], longer: [Step], changes: List<Run>, blank: Blank) {
  require is_followed_by(changes, steps, longer)
  claim if replay(steps, blank) returns before and replay(longer, blank) returns after {
    every x: Coordinate, y: Coordinate {
      after.at(x, y) == runs.material_after(changes, before.at(x, y), x, y)
    }
  }

  prove identical(marks_among(longer), marks_among(steps))

  // Both replays go the same way until the shorter one ends.
  prove every n in 0..=steps.size {
    if replay.given(steps, blank).reaches(n) and replay.given(longer, blank).reaches(n) {
      identical(replay.given(steps, blank).after(n).made, replay.given(longer, blank).after(n).made)
    }
  }
}

// The runs that don't enter a cell's zone make no difference to it.
proof fn a_share_is_enough(changes: [Run], before: Material, x: Coordinate, y: Coordinate) {
  claim runs.material_after(changes.filter(run => enters(run, zone_of(x, y))), before, x, y)
    == runs.material_after(changes, before, x, y)

  if changes.size > 0 { a_share_is_enough(changes[..changes.size - 1], before, x, y) }
}

proof fn only_repairs_are_dropped(steps: [Step], first: Size, nudge: Nudge) {
  require first <= steps.size and not steps[..first].any(step => step.is_changed_by(nudge))
  claim identical(
    without_repairs(
      steps[..first]
        + steps[first..].filter(step => step is not :repair(_)).map(step => step.nudged(nudge))
    ),
    without_repairs(steps).map(step => step.nudged(nudge)),
  )

  if steps.size > 0 {
    only_repairs_are_dropped(steps[..steps.size - 1], min(first, steps.size - 1), nudge)
  }
}
