// Cuts a design's steps into a plan.
part of design

// Each zone is cut by itself, so that its steps can't undo the other's, whichever came first.
pub fn Design.cut_into(self, blank: Blank) -> Plan {
  require blank.repeats == @repeats
  claim every x: Coordinate, y: Coordinate {
    result.at(x, y) == replay(@steps_in(zone_of(x, y)), blank).at(x, y)
  }

  (emblem, border) = (replay(@emblem, blank), replay(@border, blank))
  Grid.filled_by((x, y) => if zone_of(x, y) == :emblem { emblem.at(x, y) } else { border.at(x, y) })
}

fn replay(steps: [Step], blank: Blank) -> Plan {
  remnants = erasing.remnants_of(marks_among(steps), blank.repeats)
  var made = blank.frame
  for number, step in steps {
    match step {
      :mark(drawn) => drawn.cut_into(edit made, blank, remnants: remnants.get(number) else [])
      :lettering(changes) | :repair(changes) => runs.apply(changes, edit made)
    }
  }

  made
}

fn marks_among(steps: [Step]) -> List<Numbered> {
  var found = List<Numbered>()
  for number, step in steps {
    if step is :mark(mark) { found.push(Numbered { number, mark }) }
  }

  found
}
