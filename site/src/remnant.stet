// What erasers have left of a border's mark. Strokes stretch with their section but keep their
// width, so at another number of repeats an eraser no longer covers what it rubbed out. So a mark
// is also cut as it lay when it was rubbed, and each of its cells is looked up there.
import ./border { Repeats }
import ./grid { coordinate_of }
import ./patches { Cell }
import ./trail { Sweep, Trail }
import ./vector { Vector }

// The first copy of one half of a mark, at the number of repeats where it was rubbed, and the cells
// that were left of it.
pub data Remnant { repeats: Repeats, trail: Trail, cells: Set<Cell> }

pub fn Remnant.is_empty(self) -> Bool { @cells.is_empty() }

// A cell's center is less than this far from any point of it.
const half_diagonal = 0.75

// Whether a sweep still cuts a cell that it covers. Its trail is any copy of the same half, at any
// number of repeats.
pub fn Remnant.keeps(self, cell: Cell, trail: Trail, sweep: Sweep) -> Bool {
  // The sweeps overlap, and the first has decided.
  if sweep.index > 0 and trail.sweep_to(sweep.index - 1).covers(cell) { return false }

  now = stance_beside(cell.center(), trail, sweep.index)
  then = stance_at(now.place, @trail)
  offset = (cell.center() - now.center) * (then.radius / now.radius)
  turned = then.ahead * offset.dot(now.ahead) + then.aside() * offset.dot(now.aside())

  // It's kept in from the edge, so that it lands on one of the mark's own cells.
  point = then.center + turned.with_length(min(turned.length(), then.radius - half_diagonal))
  @cells.has(Cell { x: coordinate_of(point.x), y: coordinate_of(point.y) })
}

// The tool at one place in its trail. `ahead` is a step of one cell the way that it's going.
data Stance { place: F64, center: Vector, radius: F64, ahead: Vector }

fn Stance.new(sweep: Sweep, done: F64) -> Stance {
  center = sweep.from.center + sweep.travel() * done
  Stance {
    place: sweep.from.place + (sweep.to.place - sweep.from.place) * done,
    center,
    radius: sweep.radius_at(done),

    // A dot faces outward, so it turns with its section.
    ahead: (if sweep.travel() == Vector {} { center } else { sweep.travel() }).with_length(1.0),
  }
}

fn Stance.aside(self) -> Vector { Vector { x: -@ahead.y, y: @ahead.x } }

// A sweep's round ends reach over its neighbors, so this follows the trail to the one that the
// point is beside.
fn stance_beside(point: Vector, trail: Trail, start: Int) -> Stance {
  var sweep = trail.sweep_to(start)
  while sweep.index + 1 < trail.dabs.size and (point - sweep.to.center).dot(sweep.travel()) >= 0.0 {
    sweep = trail.sweep_to(sweep.index + 1)
  }

  while sweep.index > 1 and (point - sweep.from.center).dot(sweep.travel()) <= 0.0 {
    sweep = trail.sweep_to(sweep.index - 1)
  }

  Stance(sweep, sweep.done_beside(point))
}

fn stance_at(place: F64, trail: Trail) -> Stance {
  sweep = trail.sweep_to(
    min(max(trail.dabs.partition_point(it => it.place < place), 1), trail.dabs.size - 1)
  )
  Stance(sweep, (place - sweep.from.place) / max(sweep.to.place - sweep.from.place, 1e-9))
}
