// Bolder and Finer, which nudge the width of a zone's marks.
part of design

pub fn Design.can_nudge(self, zone: Zone, nudge: Nudge) -> Bool {
  claim result == any step in @steps_in(zone) {
    step is :mark(drawn)
      and drawn.tool.nib != :eraser
      and if nudge == :bolder { drawn.tool.width < 39 } else { drawn.tool.width > 3 }
  }

  @steps_in(zone).any(step => step.is_changed_by(nudge))
}

// A repair that came after a changed mark is dropped, since it could now land on broad parts. An
// earlier one still fits what it was made for.
pub fn Design.nudge(edit self, zone: Zone, nudge: Nudge) {
  spec before = (old self).steps_in(zone)
  claim @repeats == old @repeats and @depth == old @depth
  claim every other: Zone {
    other == zone or identical(@steps_in(other), (old self).steps_in(other))
  }

  // The baker loses nothing but repairs, and the rest keeps its order.
  claim identical(
    without_repairs(@steps_in(zone)),
    without_repairs(before).map(step => step.nudged(nudge)),
  )

  // All that came before the first change stays, repairs included.
  claim every count in 0..=before.size {
    if not before[..count].any(step => step.is_changed_by(nudge)) {
      count <= @steps_in(zone).size and identical(@steps_in(zone)[..count], before[..count])
    }
  }

  // No repair is ever cut into anything but the drawing that it was made for.
  claim every index, step in @steps_in(zone) {
    if step is :repair(_) {
      index < before.size and identical(@steps_in(zone)[..index + 1], before[..index + 1])
    }
  }

  edit steps = @steps_in(zone)
  first = steps.find_where(step => step.is_changed_by(nudge)) else return
  later = steps[first..].filter(step => step is not :repair(_)).map(step => step.nudged(nudge))
  proof only_repairs_are_dropped(steps, first, nudge)
  steps.truncate(first)
  steps.append(later)
}

fn Step.is_changed_by(self, nudge: Nudge) -> Bool {
  self is :mark(drawn) and drawn.tool.nudged(nudge) != drawn.tool
}

fn Step.nudged(self, nudge: Nudge) -> Step {
  claim if self is :mark(before) {
    result is :mark(after)
      and after.tool == before.tool.nudged(nudge)
      and after.zone == before.zone
      and after.rubbed_at == before.rubbed_at
      and identical(after.path, before.path)
  } else {
    identical(result, self)
  }

  match self {
    :mark(drawn) => :mark(Mark { ..drawn, tool: drawn.tool.nudged(nudge) })
    :lettering(_) | :repair(_) => self
  }
}
