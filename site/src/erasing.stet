// Goes back over the border's erasing, to find the remnant of each mark that was rubbed.
import ./blank { Blank, Zone }
import ./border { Repeats }
import ./grid { Grid }
import ./mark { Mark }
import ./patches { Cell }
import ./remnant { Remnant }
import ./tool { Half }
import ./trail { Trail }

// A mark, and the number of its step in its zone. A later mark has a higher number.
pub data Numbered { number: Int, mark: Mark }

// Returns the remnants to cut at these repeats, by their marks' numbers. A half of a mark only has
// one if it was rubbed at some other number of repeats.
pub fn remnants_of(marks: [Numbered], repeats: Repeats) -> Map<Int, List<Remnant>> {
  var found = Map<Int, List<Remnant>>()
  for (number, _), history in take histories_of(marks) {
    if history.newest_not_at(repeats) is some(left) { found.get_or_insert(number, []).push(left) }
  }

  found
}

// The remnants that one half of a mark has had. At the repeats where erasers were used, cutting
// them covers just what they rubbed out, in every section, so no remnant from there is wanted. That
// takes the newest remnant, and in case it's at those repeats, the newest that's at any other.
data History { newest: Remnant? = none, newest_elsewhere: Remnant? = none }

fn History.newest_not_at(take self, repeats: Repeats) -> Remnant? {
  if @newest?.repeats == repeats { take @newest_elsewhere } else { take @newest }
}

fn histories_of(marks: [Numbered]) -> Map<(Int, Half), History> {
  var histories = Map<(Int, Half), History>(), layouts = Map<Repeats, Layout>()
  for sitting in sittings(marks) {
    if not layouts.has(sitting.repeats) { layouts[sitting.repeats] = Layout(sitting.repeats) }
    edit layout = layouts[sitting.repeats]
    so_far = marks[..marks.partition_point(it => it.number <= sitting.last)]
    layout.catch_up(so_far)
    for (number, trail) in layout.rubbed_in(sitting, so_far) {
      edit history = histories.get_or_insert((number, trail.half), History {})
      earlier = replace(edit history, History {}).newest_not_at(sitting.repeats)
      history.newest = layout.remnant_of(number, trail, earlier)
      history.newest_elsewhere = earlier
    }
  }

  histories
}

// The numbers of the first and the last of some erasers that were used with no change of repeats
// between them.
data Sitting { repeats: Repeats, first: Int, last: Int }

fn sittings(marks: [Numbered]) -> List<Sitting> {
  var found = List<Sitting>()
  for Numbered { number, mark } in marks {
    repeats = mark.rubbed_at else continue
    if found.last()?.repeats == repeats {
      found[found.size - 1].last = number
    } else {
      found.push(Sitting { repeats, first: number, last: number })
    }
  }

  found
}

// The erasers as they lie at one number of repeats. Each cell has the number of the last that
// covered it, or -1.
data Layout { repeats: Repeats, zones: Grid<Zone?>, erasers: Grid<Int>, marks_seen: Int = 0 }

fn Layout.new(repeats: Repeats) -> Layout {
  Layout { repeats, zones: Blank(repeats).zones, erasers: Grid.filled(-1) }
}

fn Layout.catch_up(edit self, marks: [Numbered]) {
  for Numbered { number, mark } in marks[@marks_seen..] {
    if mark.tool.nib != :eraser { continue }
    for sweep in mark.trails(@repeats).flat_map(trail => trail.sweeps()) {
      for cell in sweep.cells(it => @erasers.at(it.x, it.y) < number) {
        @erasers.set(cell.x, cell.y, number)
      }
    }
  }

  @marks_seen = marks.size
}

// Returns the first copy of each half of a mark that this sitting rubbed, with the mark's number.
fn Layout.rubbed_in(self, sitting: Sitting, marks: [Numbered]) -> List<(Int, Trail)> {
  var found = List<(Int, Trail)>()
  for Numbered { number, mark } in marks {
    if mark.tool.nib == :eraser { continue }
    for trail in take mark.first_trails(@repeats) {
      if @is_rubbed_since(max(number, sitting.first), trail) { found.push((number, trail)) }
    }
  }

  found
}

fn Layout.is_rubbed_since(self, number: Int, trail: Trail) -> Bool {
  trail.sweeps().any(sweep => not sweep.cells(it => @erasers.at(it.x, it.y) >= number).is_empty())
}

fn Layout.remnant_of(self, number: Int, trail: Trail, earlier: Remnant?) -> Remnant {
  var unrubbed = Set<Cell>()
  for sweep in trail.sweeps() {
    for cell in sweep.cells(it => @erasers.at(it.x, it.y) < number and not unrubbed.has(it)) {
      if earlier is some(left) and not left.keeps(cell, trail, sweep) { continue }
      unrubbed.add(cell)
    }
  }

  Remnant { repeats: @repeats, trail, cells: @joined_to_floor(unrubbed) }
}

// What ran on under the rim or the ring may show at another number. The baker couldn't see it to
// rub it out, so it stays only if it's joined to a part that shows.
fn Layout.joined_to_floor(self, unrubbed: Set<Cell>) -> Set<Cell> {
  var cells = unrubbed.filter(it => @zones.at(it.x, it.y) == :border), spread = 0
  while spread < cells.size {
    for step in patches.neighbor_steps {
      if cells.key_at(spread).moved(step) is some(next) and unrubbed.has(next) { cells.add(next) }
    }

    spread += 1
  }

  cells
}
