// What erasers have left of the border's marks. Strokes stretch with their section but keep their
// width, so at another number of repeats an eraser no longer covers what it rubbed out. So a mark
// is also cut as it lay when it was rubbed, and each of its cells is looked up there.
import ./blank { Blank, Zone }
import ./border { Repeats }
import ./grid { Grid, coordinate_of }
import ./mark { Mark }
import ./patches { Cell }
import ./trail { Sweep, Trail }
import ./vector { Vector }

// The first copy of one side of a mark, at the number of repeats where it was rubbed.
pub type Remnant { repeats: Repeats, trail: Trail, cells: Set<Cell> }

pub fn Remnant.is_empty(self) -> Bool { @cells.is_empty() }

// Returns what's left of each side of each mark, or none where it wasn't rubbed at another number.
pub fn of_each(marks: [Mark], repeats: Repeats) -> List<List<Remnant?>> {
  var histories = List.filled(marks.size, [History {}, History {}])
  var layouts = Map<Repeats, Layout>()
  for sitting in sittings(marks) {
    if not layouts.has(sitting.repeats) { layouts[sitting.repeats] = Layout(sitting.repeats) }
    edit layout = layouts[sitting.repeats]
    layout.catch_up(marks[..sitting.last + 1])
    for index, drawn in marks[..sitting.last] {
      if drawn.tool.nib == :eraser { continue }
      for side, trail in drawn.first_trails(sitting.repeats) {
        if not layout.is_rubbed_since(max(index, sitting.first), trail) { continue }
        edit history = histories[index][side]
        history.earlier = history.take_for(sitting.repeats)
        history.latest = layout.remnant_of(index, trail, history.earlier)
      }
    }
  }

  var found = List<List<Remnant?>>()
  for edit sides in histories {
    found.push([sides[0].take_for(repeats), sides[1].take_for(repeats)])
  }

  found
}

// The first and the last of some erasers that were used with no change of repeats between them.
data Sitting { repeats: Repeats, first: Int, last: Int }

fn sittings(marks: [Mark]) -> List<Sitting> {
  var found = List<Sitting>()
  for index, drawn in marks {
    repeats = drawn.rubbed_at else continue
    if found.last()?.repeats == repeats {
      found[found.size - 1].last = index
    } else {
      found.push(Sitting { repeats, first: index, last: index })
    }
  }

  found
}

// A side's last two remnants, which are at different numbers of repeats.
data History { latest: Remnant? = none, earlier: Remnant? = none }

// Back at their own number, the latest erasers cover just what they did, in every section.
fn History.take_for(edit self, repeats: Repeats) -> Remnant? {
  if @latest?.repeats == repeats { @earlier.take() } else { @latest.take() }
}

// The erasers as they lie at one number of repeats. Each cell has the index of the last that
// covered it, or -1.
data Layout { repeats: Repeats, zones: Grid<Zone?>, erasers: Grid<Int>, marks_seen: Int = 0 }

fn Layout.new(repeats: Repeats) -> Layout {
  Layout { repeats, zones: Blank(repeats).zones, erasers: Grid.filled(-1) }
}

fn Layout.catch_up(edit self, marks: [Mark]) {
  for index in @marks_seen..marks.size {
    if marks[index].tool.nib != :eraser { continue }
    for sweep in marks[index].trails(@repeats).flat_map(it => it.sweeps()) {
      for cell in sweep.cells(it => @erasers.at(it.x, it.y) < index) {
        @erasers.set(cell.x, cell.y, index)
      }
    }
  }

  @marks_seen = marks.size
}

fn Layout.is_rubbed_since(self, index: Int, trail: Trail) -> Bool {
  trail.sweeps().any(sweep => not sweep.cells(it => @erasers.at(it.x, it.y) >= index).is_empty())
}

fn Layout.remnant_of(self, index: Int, trail: Trail, earlier: Remnant?) -> Remnant {
  var unrubbed = Set<Cell>()
  for sweep in trail.sweeps() {
    for cell in sweep.cells(it => @erasers.at(it.x, it.y) < index and not unrubbed.has(it)) {
      if is_cut(earlier, cell, trail, sweep) { unrubbed.add(cell) }
    }
  }

  // What ran on under the rim or the ring may show at another number. The baker couldn't see it to
  // rub it out, so it stays only if it's joined to a part that shows.
  var cells = unrubbed.filter(it => @zones.at(it.x, it.y) == :border), spread = 0
  while spread < cells.size {
    for step in patches.sides {
      if cells.key_at(spread).moved(step) is some(next) and unrubbed.has(next) { cells.add(next) }
    }

    spread += 1
  }

  Remnant { repeats: @repeats, trail, cells }
}

// A cell's center is less than this far from any point of it.
const half_diagonal = 0.75

// Whether a sweep of this trail cuts a cell that it covers.
pub fn is_cut(left: Remnant?, cell: Cell, trail: Trail, sweep: Sweep) -> Bool {
  rubbed = left else return true

  // The sweeps overlap, and the first has decided.
  if sweep.index > 0 and trail.sweep_to(sweep.index - 1).covers(cell) { return false }

  now = stance_beside(cell.center(), trail, sweep.index)
  then = stance_at(now.place, rubbed.trail)
  offset = (cell.center() - now.center) * (then.radius / now.radius)
  turned = then.ahead * offset.dot(now.ahead) + then.aside() * offset.dot(now.aside())

  // It's kept in from the edge, so that it lands on one of the mark's own cells.
  point = then.center + turned.with_length(min(turned.length(), then.radius - half_diagonal))
  rubbed.cells.has(Cell { x: coordinate_of(point.x), y: coordinate_of(point.y) })
}

// The tool at one place in its trail. `ahead` is a step of one cell the way that it's going.
data Stance { place: F64, center: Vector, radius: F64, ahead: Vector }

fn Stance.new(sweep: Sweep, done: F64) -> Stance {
  center = sweep.from.center + sweep.travel() * done
  Stance {
    place: sweep.from.place + (sweep.to.place - sweep.from.place) * done,
    center,
    radius: sweep.radius_at(done),

    // A dot faces outward, so it turns with its section.
    ahead: (if sweep.travel() == Vector {} { center } else { sweep.travel() }).with_length(1.0),
  }
}

fn Stance.aside(self) -> Vector { Vector { x: -@ahead.y, y: @ahead.x } }

// A sweep's round ends reach over its neighbors, so this follows the trail to the one that the
// point is beside.
fn stance_beside(point: Vector, trail: Trail, start: Int) -> Stance {
  var sweep = trail.sweep_to(start)
  while sweep.index + 1 < trail.dabs.size and (point - sweep.to.center).dot(sweep.travel()) >= 0.0 {
    sweep = trail.sweep_to(sweep.index + 1)
  }

  while sweep.index > 1 and (point - sweep.from.center).dot(sweep.travel()) <= 0.0 {
    sweep = trail.sweep_to(sweep.index - 1)
  }

  Stance(sweep, sweep.done_beside(point))
}

fn stance_at(place: F64, trail: Trail) -> Stance {
  sweep = trail.sweep_to(
    min(max(trail.dabs.partition_point(it => it.place < place), 1), trail.dabs.size - 1)
  )
  Stance(sweep, (place - sweep.from.place) / max(sweep.to.place - sweep.from.place, 1e-9))
}
