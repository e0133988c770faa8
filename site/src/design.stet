// All that the baker has drawn and repaired. This is what's saved, and what Undo steps through.
import json { Json }
import ./blank { Blank, Zone }
import ./border { Repeats }
import ./erasing { Numbered }
import ./grid { Coordinate, Grid, center_of }
import ./mark { Mark }
import ./mold { Depth, usual_depth }
import ./plan { Material, Plan }
import ./runs { Run }
import ./tool { Nudge }

part design/cutting
part design/nudging
part lemmas/design

pub type Step = mark(Mark) | lettering(List<Run>) | repair(List<Run>)
pub Step is Json

pub data Design {
  repeats: Repeats = 12,
  emblem: List<Step> = [],
  border: List<Step> = [],
  depth: Depth = usual_depth,
}

pub Design is Json

pub fn Design.steps_in(self, zone: Zone) -> edit List<Step> {
  match zone {
    :emblem => @emblem
    :border => @border
  }
}

pub fn Design.add_mark(edit self, mark: Mark) { @steps_in(mark.zone).push(:mark(mark)) }

pub fn Design.replace(edit self, zone: Zone, marks: [Mark]) {
  @steps_in(zone).clear()
  for drawn in marks { @add_mark(drawn) }
}

// Each zone keeps its own share of a repair. `replays_as_made` says what that does to the plan.
pub fn Design.add_repair(edit self, changes: [Run]) {
  claim @is_repair_of(old self, changes)

  (emblem, border) = (share_of(changes, :emblem), share_of(changes, :border))
  if not emblem.is_empty() { @emblem.push(:repair(emblem)) }
  if not border.is_empty() { @border.push(:repair(border)) }
}

pub spec fn Design.is_repair_of(self, before: Design, changes: [Run]) -> Bool {
  @repeats == before.repeats
    and @depth == before.depth
    and is_followed_by(share_of(changes, :emblem), before.emblem, @emblem)
    and is_followed_by(share_of(changes, :border), before.border, @border)
}

spec fn is_followed_by(changes: List<Run>, before: [Step], after: [Step]) -> Bool {
  if changes.is_empty() {
    identical(after, before)
  } else {
    identical(after, before + [Step.repair(changes)])
  }
}

fn share_of(changes: [Run], zone: Zone) -> List<Run> { changes.filter(run => enters(run, zone)) }

fn enters(run: Run, zone: Zone) -> Bool {
  claim every x: Coordinate {
    if run.covers(x, run.y) and zone_of(x, run.y) == zone { result }
  }

  for x in run.first..run.last + 1 {
    if zone_of(x, run.y) == zone { return true }
  }

  false
}

fn zone_of(x: Coordinate, y: Coordinate) -> Zone { blank.zone_near(center_of(x, y)) }

pub fn Design.has_lettering(self) -> Bool { @emblem.any(step => step is :lettering(_)) }

pub fn Design.repair_count(self, zone: Zone) -> Int {
  @steps_in(zone).count(step => step is :repair(_))
}

// The border's marks move, so its repairs are dropped. They would now land on parts that are sound.
// Its erasers note the number that they were used at, so that what they rubbed out can stay out.
pub fn Design.set_repeats(edit self, repeats: Repeats) {
  claim @repeats == repeats and identical(@emblem, old @emblem) and @depth == old @depth
  claim repeats == old @repeats or @repair_count(:border) == 0

  // The baker loses nothing else, and the marks keep their order.
  claim if repeats == old @repeats {
    identical(@border, old @border)
  } else {
    identical(@border, without_repairs(old @border).map(step => step.with_rubbed_at(old @repeats)))
  }

  if repeats == @repeats { return }
  @border =
    @border.filter(step => step is not :repair(_)).map(step => step.with_rubbed_at(@repeats))
  @repeats = repeats
}

// An eraser keeps the first number that it's given, which is the one that it was used at.
fn Step.with_rubbed_at(self, repeats: Repeats) -> Step {
  claim if self is :mark(before) and before.tool.nib == :eraser {
    result is :mark(after)
      and after.rubbed_at == (before.rubbed_at else repeats)
      and after.tool == before.tool
      and after.zone == before.zone
      and identical(after.path, before.path)
  } else {
    identical(result, self)
  }

  match self {
    :mark(drawn) if drawn.tool.nib == :eraser and drawn.rubbed_at is none =>
      :mark(Mark { ..drawn, rubbed_at: repeats })
    else => self
  }
}

spec fn without_repairs(steps: [Step]) -> [Step] {
  steps.filter(step => step is :mark(_) | :lettering(_))
}
