// The cells that a tool covers as it follows a path over the mold.
import math { pi }
import ./curve
import ./grid { center_of, coordinate_of }
import ./narrow { Limit }
import ./patches { Cell }
import ./tool { Half, Tool }
import ./vector { Vector }

// Where the tool goes, for one copy of one half of a mark.
pub data Trail { tool: Tool, half: Half, dabs: List<Dab> }

// The round spot that a tool covers at one point of its path. Its place among the mark's own points
// is the same at every number of repeats.
pub data Dab { center: Vector, radius: F64, place: F64 }

pub fn Trail.new(tool: Tool, half: Half, points: [Vector]) -> Trail {
  path = curve.through(points)
  length = path.last()?.distance else return Trail { tool, half, dabs: [] }
  dabs = path.map(it => Dab {
    center: it.point,
    radius: radius_of(tool, it.distance, length),
    place: it.place,
  })

  Trail { tool, half, dabs }
}

// A brush starts and ends with this radius, which is blunt enough for dough at the usual limit.
const brush_tip = 3.6

fn radius_of(tool: Tool, along: F64, length: F64) -> F64 {
  full = F64(tool.width) / 2.0
  if tool.nib != :brush or length < full { return full }
  tip = min(full, brush_tip)
  tip + (full - tip) * (pi * along / length).sin()
}

// A mark that goes this far, in cells, has room for a coin of its own width without help.
const longest_dot = 8.0

// A dot or a short dash that falls between cells has no room for a coin of its own width, and a
// repair at that limit would erase it. So it also gets these dabs, which are on the nearest cells,
// and are just big enough.
fn Trail.room_for_coin(self) -> List<Dab> {
  is_dot = @dabs.all(it => (it.center - @dabs[0].center).length() < longest_dot)
  if not is_dot or Limit.of(@tool.width) is none { return [] }
  @dabs.map(it => Dab {
    ..it,
    center: center_of(coordinate_of(it.center.x), coordinate_of(it.center.y)),
    radius: it.radius - 0.25,
  })
}

// The tool's straight move to the dab that has this index in its trail.
pub data Sweep { index: Int, from: Dab, to: Dab }

pub fn Trail.sweep_to(self, index: Int) -> Sweep {
  Sweep { index, from: @dabs[max(index - 1, 0)], to: @dabs[index] }
}

pub fn Trail.sweeps(self) -> List<Sweep> {
  var found = List.filled_by(@dabs.size, index => @sweep_to(index))
  for index, dab in @room_for_coin() { found.push(Sweep { index, from: dab, to: dab }) }
  found
}

// If a straight edge ran exactly through the cells' centers, rounding would leave it ragged.
const tie_breaker = Vector { x: 0.001, y: 0.002 }

// Returns the wanted cells that it covers.
pub fn Sweep.cells(self, is_wanted: pure fn(Cell) -> Bool) -> List<Cell> {
  claim every cell in result { is_wanted(cell) }

  middle = (@from.center + @to.center) / 2.0
  reach = (@to.center - middle).length() + max(@from.radius, @to.radius)
  var found = List<Cell>()
  for y in coordinate_of(middle.y - reach)..=coordinate_of(middle.y + reach) {
    for x in coordinate_of(middle.x - reach)..=coordinate_of(middle.x + reach) {
      cell = Cell { x, y }
      if is_wanted(cell) and @covers(cell) { found.push(cell) }
    }
  }

  found
}

pub fn Sweep.covers(self, cell: Cell) -> Bool {
  point = cell.center() + tie_breaker
  done = @done_beside(point)
  (point - @from.center - @travel() * done).length() <= @radius_at(done)
}

pub fn Sweep.travel(self) -> Vector { @to.center - @from.center }

// The share of the move that's done when the tool is nearest to a point.
pub fn Sweep.done_beside(self, point: Vector) -> F64 {
  travel = @travel()
  ((point - @from.center).dot(travel) / max(travel.dot(travel), 1e-9)).clamp(0.0, 1.0)
}

pub fn Sweep.radius_at(self, done: F64) -> F64 { @from.radius + (@to.radius - @from.radius) * done }
