// The design that's being worked on. Every change to it goes through this file.
import storage
import extra/undo { History }
import widgets/toasts
import ../bench
import ../blank { Zone }
import ../border { Repeats }
import ../design { Design }
import ../flaws { Kind }
import ../mark { Mark }
import ../mold { Depth }
import ../narrow { Limit }
import ../patterns
import ../runs { Run }
import ../tool { Nudge }

live saved = storage.slot("design", patterns.sample(), on.outside_change: adopt_saved())

// This is kept apart from what's saved, so that the page still works if storage is full.
var kept: Design = @saved.value
pub var history = History<Design>.new(max_steps: 200)

live saved_limit = storage.slot<Limit>("limit", 7, on.outside_change: adopt_saved_limit())
pub var limit: Limit = @saved_limit.value

pub live repeats = @kept.repeats

// A depth is only tried until the slider is let go, so that a drag is one step in every tab.
var tried_depth: Depth? = none
pub live depth: Depth = @tried_depth else @kept.depth

// Other files get only this, so a picture or a file can't have a depth that the page doesn't show.
pub live current = Design { ..@kept, depth: @depth }

// The slot keeps such a design's text, and moves it to "design.unread" at the next save.
task report_unreadable {
  run while @saved.is_unreadable

  toasts.show(
    "Your saved design couldn’t be read, so this is the sample.",
    kind: :warning,
    duration: 0s,
  )
}

// Another tab's change is a step like any other, so Undo brings back whatever it replaced. That tab
// then hears of the Undo as a step, and can get its own work back in the same way.
fn adopt_saved() {
  theirs = @saved.value
  @history.change(edit @kept, it => it = theirs)
}

fn adopt_saved_limit() { @limit = @saved_limit.value }

pub fn set_limit(chosen: Limit) {
  @limit = chosen
  @saved_limit.set(chosen)
}

fn change(make_change: fn(edit Design)) {
  @history.change(edit @kept, make_change)
  @saved.set(@kept)
}

// In the middle of a drag, this takes back that drag and not the step before.
pub fn step_back() {
  keep_depth()
  if @history.undo(edit @kept) { @saved.set(@kept) }
}

pub fn step_forward() {
  if @history.redo(edit @kept) { @saved.set(@kept) }
}

pub fn add_mark(mark: Mark) { change(it => it.add_mark(mark)) }

pub fn replace_zone(zone: Zone, marks: [Mark]) { change(it => it.replace(zone, marks)) }

pub fn letter_emblem(letters: [Run]) {
  if not letters.is_empty() { change(it => it.emblem = [:lettering(letters)]) }
}

pub fn set_repeats(count: Repeats) {
  if @kept.repair_count(:border) > 0 {
    toasts.show("The border was carved afresh, without its repairs.")
  }

  change(it => it.set_repeats(count))
}

pub fn nudge(zone: Zone, chosen: Nudge) {
  repairs = @kept.repair_count(zone)
  change(it => it.nudge(zone, chosen))
  if @kept.repair_count(zone) < repairs {
    toasts.show("The {zone.name} was carved afresh, without its latest repairs.")
  }
}

pub fn try_depth(chosen: Depth) { @tried_depth = chosen }

pub fn drop_depth() { @tried_depth = none }

pub fn keep_depth() {
  if @tried_depth.take() is some(chosen) and chosen != @kept.depth {
    change(it => it.depth = chosen)
  }
}

pub fn repair(kinds: [Kind]) {
  done = bench.repair_for(kinds, @kept, @limit)
  change(it => it = done.design)
  if not done.is_complete {
    toasts.show("A few spots couldn’t be repaired. Draw over them, or erase them.", kind: :warning)
  }
}

pub fn start_over() {
  change(it => it = Design { repeats: it.repeats, depth: it.depth })
}
