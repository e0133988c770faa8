import json { Json }
import storage

// The page's own copy of what a slot keeps in the browser. It's kept apart from what's saved, so
// that the page still works if storage is full. Each owner makes its own slot, since Stet can only
// guard saved data whose key is written out in that call.
//
// The slot's owner calls `adopt` when another tab changes it. If that makes a difference,
// `on.replace` is given the value that was here before.
pub helper working_copy<T: Json + Copy + Owned + Equal>(slot: storage.slot<T>, on.replace: T) {
  pub var value: T = slot.value

  pub fn change(make_change: fn(edit T)) {
    make_change(edit @value)
    slot.set(@value)
  }

  // Works on all of a value, and saves only a part of it.
  pub fn set_in_part(whole: T, part: T) {
    @value = whole
    slot.set(part)
  }

  pub fn adopt() {
    if @value != slot.value { on.replace(replace(edit @value, slot.value)) }
  }
}
