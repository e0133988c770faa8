// The design that's being worked on. Every change to it goes through this file.
import storage
import extra/undo { History }
import widgets/toasts
import ../bench
import ../blank { Zone }
import ../border { Repeats }
import ../design { Design }
import ../flaws { Kind }
import ../mark { Mark }
import ../mold { Depth }
import ../narrow { Limit }
import ../patterns
import ../runs { Run }
import ../tool { Nudge }
import ./working_copy { working_copy }

live design_slot =
  storage.slot<Design>("design", patterns.sample(), on.outside_change: @settled.adopt())

// The design as its latest step left it. The actions here read and change this.
//
// Another tab's change is a step like any other, so Undo brings back whatever it replaced. That tab
// then hears of the Undo as a step, and can get its own work back in the same way.
live settled = working_copy<Design>(@design_slot, on.replace: @history.record(value))
pub var history = History<Design>.new(max_steps: 200)

// A depth is only tried until the slider is let go, so that a drag is one step in every tab.
var tried_depth: Depth? = none
pub live depth: Depth = @tried_depth else @settled.value.depth
pub live repeats = @settled.value.repeats

// The design with the depth that's being tried. Other files get only this, so a picture or a file
// can't have a depth that the page doesn't show.
pub live shown = Design { ..@settled.value, depth: @depth }

live limit_slot = storage.slot<Limit>("limit", 7, on.outside_change: @chosen_limit.adopt())
live chosen_limit = working_copy<Limit>(@limit_slot)
pub live limit: Limit = @chosen_limit.value

// The slot keeps such a design's text, and moves it to "design.unread" at the next save.
task report_unreadable {
  run while @design_slot.is_unreadable

  toasts.show(
    "Your saved design couldn’t be read, so this is the sample.",
    kind: :warning,
    duration: 0s,
  )
}

pub fn set_limit(chosen: Limit) { @chosen_limit.change(it => it = chosen) }

fn change(make_change: fn(edit Design)) {
  @settled.change(it => @history.change(edit it, make_change))
}

// In the middle of a drag, this takes back that drag and not the step before.
pub fn step_back() {
  settle_depth()
  if @history.can_undo() { @settled.change(it => @history.undo(edit it)) }
}

pub fn step_forward() {
  if @history.can_redo() { @settled.change(it => @history.redo(edit it)) }
}

pub fn add_mark(mark: Mark) { change(it => it.add_mark(mark)) }

pub fn replace_zone(zone: Zone, marks: [Mark]) { change(it => it.replace(zone, marks)) }

pub fn letter_emblem(letters: [Run]) {
  if not letters.is_empty() { change(it => it.emblem = [:lettering(letters)]) }
}

pub fn set_repeats(count: Repeats) {
  if @settled.value.repair_count(:border) > 0 {
    toasts.show("The border was carved afresh, without its repairs.")
  }

  change(it => it.set_repeats(count))
}

pub fn nudge(zone: Zone, chosen: Nudge) {
  repairs = @settled.value.repair_count(zone)
  change(it => it.nudge(zone, chosen))
  if @settled.value.repair_count(zone) < repairs {
    toasts.show("The {zone.name} was carved afresh, without its latest repairs.")
  }
}

pub fn try_depth(chosen: Depth) { @tried_depth = chosen }

pub fn drop_depth() { @tried_depth = none }

pub fn settle_depth() {
  if @tried_depth.take() is some(chosen) and chosen != @settled.value.depth {
    change(it => it.depth = chosen)
  }
}

pub fn repair(kinds: [Kind]) {
  done = bench.repair_for(kinds, @settled.value, @limit)
  change(it => it = done.design)
  if not done.is_complete {
    toasts.show("A few spots couldn’t be repaired. Draw over them, or erase them.", kind: :warning)
  }
}

pub fn start_over() {
  change(it => it = Design { repeats: it.repeats, depth: it.depth })
}
