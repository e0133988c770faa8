// All that the baker has drawn and repaired. This is what's saved, and what Undo steps through.
import json { Json }
import ./blank { Blank, Zone }
import ./border { Repeats }
import ./grid { center_of }
import ./mark { Mark }
import ./plan { Plan }
import ./runs { Run }

pub type Step = mark(Mark) | lettering(List<Run>) | repair(List<Run>)
pub Step is Json

pub data Design { repeats: Repeats = 12, emblem: List<Step> = [], border: List<Step> = [] }
pub Design is Json

pub fn Design.steps_in(self, zone: Zone) -> edit List<Step> {
  match zone {
    :emblem => @emblem
    :border => @border
  }
}

pub fn Design.add_mark(edit self, mark: Mark) { @steps_in(mark.zone).push(:mark(mark)) }

pub fn Design.replace(edit self, zone: Zone, marks: [Mark]) {
  @steps_in(zone).clear()
  for drawn in marks { @add_mark(drawn) }
}

pub fn Design.add_repair(edit self, changes: [Run]) {
  for zone in Zone.all {
    in_zone = changes.filter(run => blank.zone_near(center_of(run.first, run.y)) == zone)
    if not in_zone.is_empty() { @steps_in(zone).push(:repair(in_zone)) }
  }
}

pub fn Design.is_border_repaired(self) -> Bool { @border.any(step => step is :repair(_)) }

// The border's marks move, so its repairs are dropped. They would now land on parts that are sound.
pub fn Design.set_repeats(edit self, repeats: Repeats) {
  claim @repeats == repeats and identical(@emblem, old @emblem)
  claim repeats == old @repeats or not @is_border_repaired()

  // The baker loses nothing else, and the marks keep their order.
  claim if repeats == old @repeats {
    identical(@border, old @border)
  } else {
    identical(@border, (old @border).filter(step => step is :mark(_) | :lettering(_)))
  }

  if repeats == @repeats { return }
  @repeats = repeats
  @border.retain(step => step is not :repair(_))
}

pub fn Design.cut_into(self, blank: Blank) -> Plan {
  require blank.repeats == @repeats

  var made = blank.frame
  for zone in Zone.all {
    for step in @steps_in(zone) {
      match step {
        :mark(drawn) => drawn.cut_into(edit made, blank)
        :lettering(changes) | :repair(changes) => runs.apply(changes, edit made)
      }
    }
  }

  made
}
