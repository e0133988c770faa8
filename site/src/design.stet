// All that the baker has drawn and repaired. This is what's saved, and what Undo steps through.
import json { Json }
import ./blank { Blank, Zone }
import ./border { Repeats }
import ./erasing { Numbered }
import ./grid { Coordinate, Grid, center_of }
import ./mark { Mark }
import ./mold { Depth, usual_depth }
import ./plan { Material, Plan }
import ./runs { Run }
import ./tool { Nudge }

part lemmas/design

pub type Step = mark(Mark) | lettering(List<Run>) | repair(List<Run>)
pub Step is Json

pub data Design {
  repeats: Repeats = 12,
  emblem: List<Step> = [],
  border: List<Step> = [],
  depth: Depth = usual_depth,
}

pub Design is Json

pub fn Design.steps_in(self, zone: Zone) -> edit List<Step> {
  match zone {
    :emblem => @emblem
    :border => @border
  }
}

pub fn Design.add_mark(edit self, mark: Mark) { @steps_in(mark.zone).push(:mark(mark)) }

pub fn Design.replace(edit self, zone: Zone, marks: [Mark]) {
  @steps_in(zone).clear()
  for drawn in marks { @add_mark(drawn) }
}

// Each zone keeps its own share of a repair. `replays_as_made` says what that does to the plan.
pub fn Design.add_repair(edit self, changes: [Run]) {
  claim @is_repair_of(old self, changes)

  (emblem, border) = (share_of(changes, :emblem), share_of(changes, :border))
  if not emblem.is_empty() { @emblem.push(:repair(emblem)) }
  if not border.is_empty() { @border.push(:repair(border)) }
}

pub spec fn Design.is_repair_of(self, before: Design, changes: [Run]) -> Bool {
  @repeats == before.repeats
    and @depth == before.depth
    and is_followed_by(share_of(changes, :emblem), before.emblem, @emblem)
    and is_followed_by(share_of(changes, :border), before.border, @border)
}

spec fn is_followed_by(changes: List<Run>, before: [Step], after: [Step]) -> Bool {
  if changes.is_empty() {
    identical(after, before)
  } else {
    identical(after, before + [Step.repair(changes)])
  }
}

fn share_of(changes: [Run], zone: Zone) -> List<Run> { changes.filter(run => enters(run, zone)) }

fn enters(run: Run, zone: Zone) -> Bool {
  claim every x: Coordinate {
    if run.covers(x, run.y) and zone_of(x, run.y) == zone { result }
  }

  for x in run.first..run.last + 1 {
    if zone_of(x, run.y) == zone { return true }
  }

  false
}

pub fn Design.has_lettering(self) -> Bool { @emblem.any(step => step is :lettering(_)) }

pub fn Design.is_border_repaired(self) -> Bool { @border.any(step => step is :repair(_)) }

pub fn Design.repair_count(self, zone: Zone) -> Int {
  @steps_in(zone).count(step => step is :repair(_))
}

// The border's marks move, so its repairs are dropped. They would now land on parts that are sound.
// Its erasers note the number that they were used at, so that what they rubbed out can stay out.
pub fn Design.set_repeats(edit self, repeats: Repeats) {
  claim @repeats == repeats and identical(@emblem, old @emblem) and @depth == old @depth
  claim repeats == old @repeats or not @is_border_repaired()

  // The baker loses nothing else, and the marks keep their order.
  claim if repeats == old @repeats {
    identical(@border, old @border)
  } else {
    identical(@border, without_repairs(old @border).map(step => step.with_rubbed_at(old @repeats)))
  }

  if repeats == @repeats { return }
  @border =
    @border.filter(step => step is not :repair(_)).map(step => step.with_rubbed_at(@repeats))
  @repeats = repeats
}

// An eraser keeps the first number that it's given, which is the one that it was used at.
fn Step.with_rubbed_at(self, repeats: Repeats) -> Step {
  claim if self is :mark(before) and before.tool.nib == :eraser {
    result is :mark(after)
      and after.rubbed_at == (before.rubbed_at else repeats)
      and after.tool == before.tool
      and after.zone == before.zone
      and identical(after.path, before.path)
  } else {
    identical(result, self)
  }

  match self {
    :mark(drawn) if drawn.tool.nib == :eraser and drawn.rubbed_at is none =>
      :mark(Mark { ..drawn, rubbed_at: repeats })
    else => self
  }
}

pub fn Design.can_nudge(self, zone: Zone, nudge: Nudge) -> Bool {
  claim result == any step in @steps_in(zone) {
    step is :mark(drawn)
      and drawn.tool.nib != :eraser
      and if nudge == :bolder { drawn.tool.width < 39 } else { drawn.tool.width > 3 }
  }

  @steps_in(zone).any(step => step.is_changed_by(nudge))
}

// A repair that came after a changed mark is dropped, since it could now land on broad parts. An
// earlier one still fits what it was made for.
pub fn Design.nudge(edit self, zone: Zone, nudge: Nudge) {
  spec before = (old self).steps_in(zone)
  claim @repeats == old @repeats and @depth == old @depth
  claim every other: Zone {
    other == zone or identical(@steps_in(other), (old self).steps_in(other))
  }

  // The baker loses nothing but repairs, and the rest keeps its order.
  claim identical(
    without_repairs(@steps_in(zone)),
    without_repairs(before).map(step => step.nudged(nudge)),
  )

  // All that came before the first change stays, repairs included.
  claim every count in 0..=before.size {
    if not before[..count].any(step => step.is_changed_by(nudge)) {
      count <= @steps_in(zone).size and identical(@steps_in(zone)[..count], before[..count])
    }
  }

  // No repair is ever cut into anything but the drawing that it was made for.
  claim every index, step in @steps_in(zone) {
    if step is :repair(_) {
      index < before.size and identical(@steps_in(zone)[..index + 1], before[..index + 1])
    }
  }

  edit steps = @steps_in(zone)
  first = steps.find_where(step => step.is_changed_by(nudge)) else return
  later = steps[first..].filter(step => step is not :repair(_)).map(step => step.nudged(nudge))
  proof only_repairs_are_dropped(steps, first, nudge)
  steps.truncate(first)
  steps.append(later)
}

spec fn without_repairs(steps: [Step]) -> [Step] {
  steps.filter(step => step is :mark(_) | :lettering(_))
}

// Only the prover uses this.
pub fn a_nudge_spares_the_other_zone(
  design: Design,
  zone: Zone,
  nudge: Nudge,
  blank: Blank,
  x: Coordinate,
  y: Coordinate,
) -> ProofOnly<Bool> {
  require blank.repeats == design.repeats and zone_of(x, y) != zone
  claim result

  var nudged = copy design
  nudged.nudge(zone, nudge)
  (before, after) = (design.cut_into(blank), nudged.cut_into(blank))
  proof_only(after.at(x, y) == before.at(x, y))
}

fn Step.is_changed_by(self, nudge: Nudge) -> Bool {
  self is :mark(drawn) and drawn.tool.nudged(nudge) != drawn.tool
}

fn Step.nudged(self, nudge: Nudge) -> Step {
  claim if self is :mark(before) {
    result is :mark(after)
      and after.tool == before.tool.nudged(nudge)
      and after.zone == before.zone
      and after.rubbed_at == before.rubbed_at
      and identical(after.path, before.path)
  } else {
    identical(result, self)
  }

  match self {
    :mark(drawn) => :mark(Mark { ..drawn, tool: drawn.tool.nudged(nudge) })
    :lettering(_) | :repair(_) => self
  }
}

// Each zone is cut by itself, so that its steps can't undo the other's, whichever came first.
pub fn Design.cut_into(self, blank: Blank) -> Plan {
  require blank.repeats == @repeats
  claim every x: Coordinate, y: Coordinate {
    result.at(x, y) == replay(@steps_in(zone_of(x, y)), blank).at(x, y)
  }

  (emblem, border) = (replay(@emblem, blank), replay(@border, blank))
  Grid.filled_by((x, y) => if zone_of(x, y) == :emblem { emblem.at(x, y) } else { border.at(x, y) })
}

// A design with a repair added is cut just as if the repair had been made to its plan.
pub proof fn replays_as_made(before: Design, after: Design, changes: [Run], blank: Blank) {
  require after.is_repair_of(before, changes) and blank.repeats == before.repeats
  claim if before.cut_into(blank) returns plan and after.cut_into(blank) returns repaired {
    every x: Coordinate, y: Coordinate {
      repaired.at(x, y) == runs.material_after(changes, plan.at(x, y), x, y)
    }
  }

  a_repair_comes_last(before.emblem, after.emblem, share_of(changes, :emblem), blank)
  a_repair_comes_last(before.border, after.border, share_of(changes, :border), blank)
  prove every x: Coordinate, y: Coordinate, material: Material {
    runs.material_after(share_of(changes, zone_of(x, y)), material, x, y)
      == runs.material_after(changes, material, x, y)
  } by {
    a_share_is_enough(changes, material, x, y)
  }
}

fn zone_of(x: Coordinate, y: Coordinate) -> Zone { blank.zone_near(center_of(x, y)) }

fn replay(steps: [Step], blank: Blank) -> Plan {
  remnants = erasing.remnants_of(marks_among(steps), blank.repeats)
  var made = blank.frame
  for number, step in steps {
    match step {
      :mark(drawn) => drawn.cut_into(edit made, blank, remnants: remnants.get(number) else [])
      :lettering(changes) | :repair(changes) => runs.apply(changes, edit made)
    }
  }

  made
}

fn marks_among(steps: [Step]) -> List<Numbered> {
  var found = List<Numbered>()
  for number, step in steps {
    if step is :mark(mark) { found.push(Numbered { number, mark }) }
  }

  found
}
