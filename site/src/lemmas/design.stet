part of design

proof fn a_repair_comes_last(steps: [Step], longer: [Step], changes: List<Run>, blank: Blank) {
  require is_followed_by(changes, steps, longer)
  claim if replay(steps, blank) returns before and replay(longer, blank) returns after {
    every x: Coordinate, y: Coordinate {
      after.at(x, y) == runs.material_after(changes, before.at(x, y), x, y)
    }
  }

  prove identical(marks_among(longer), marks_among(steps))

  // Both replays go the same way until the shorter one ends.
  prove every n in 0..=steps.size {
    if replay.given(steps, blank).reaches(n) and replay.given(longer, blank).reaches(n) {
      identical(replay.given(steps, blank).after(n).made, replay.given(longer, blank).after(n).made)
    }
  }
}

// The runs that don't enter a cell's zone make no difference to it.
proof fn a_share_is_enough(changes: [Run], before: Material, x: Coordinate, y: Coordinate) {
  claim runs.material_after(changes.filter(run => enters(run, zone_of(x, y))), before, x, y)
    == runs.material_after(changes, before, x, y)

  if changes.size > 0 { a_share_is_enough(changes[..changes.size - 1], before, x, y) }
}

proof fn only_repairs_are_dropped(steps: [Step], first: Size, nudge: Nudge) {
  require first <= steps.size and not steps[..first].any(step => step.is_changed_by(nudge))
  claim identical(
    without_repairs(
      steps[..first]
        + steps[first..].filter(step => step is not :repair(_)).map(step => step.nudged(nudge))
    ),
    without_repairs(steps).map(step => step.nudged(nudge)),
  )

  if steps.size > 0 {
    only_repairs_are_dropped(steps[..steps.size - 1], min(first, steps.size - 1), nudge)
  }
}
